// For each number from 1 up, its first attempt at a language that meets the standard in
// standard.tests, and that divides the pairs as no earlier language does. Most attempts fail, so
// they're listed here to spare the page a search. invention.tests finds them all again.
pub const attempts: [u32; 999] = [
  37, 49, 25, 139, 18, 565, 166, 349, 45, 97, 14, 108, 10, 48, 17, 355, 55, 26, 48, 21, 71, 186, 8,
  33, 19, 69, 3, 9, 18, 189, 97, 190, 45, 73, 68, 94, 25, 27, 137, 190, 8, 24, 76, 92, 138, 135,
  110, 19, 62, 0, 84, 38, 94, 132, 1, 673, 1, 30, 11, 17, 8, 26, 3, 98, 24, 506, 23, 264, 178, 23,
  69, 49, 32, 725, 79, 14, 56, 85, 13, 37, 12, 99, 26, 83, 10, 262, 131, 144, 20, 28, 96, 83, 44,
  158, 38, 54, 3, 202, 23, 185, 95, 15, 28, 181, 6, 181, 52, 673, 40, 165, 83, 266, 158, 4, 27, 56,
  145, 34, 50, 58, 33, 73, 42, 49, 34, 303, 3, 93, 20, 86, 16, 57, 28, 20, 40, 179, 17, 189, 67,
  482, 2, 115, 50, 131, 34, 60, 11, 310, 22, 106, 12, 153, 37, 36, 72, 40, 33, 202, 6, 6, 7, 150,
  114, 36, 12, 208, 57, 12, 55, 153, 9, 105, 19, 175, 22, 168, 4, 25, 38, 39, 23, 54, 14, 6, 45, 35,
  16, 349, 9, 29, 5, 113, 116, 79, 65, 24, 66, 64, 15, 4, 45, 37, 56, 0, 59, 278, 41, 13, 9, 111,
  169, 133, 360, 85, 0, 41, 3, 28, 5, 281, 19, 118, 96, 14, 44, 10, 99, 136, 6, 108, 42, 128, 0, 84,
  5, 108, 5, 49, 5, 117, 40, 51, 96, 156, 30, 291, 15, 536, 0, 38, 9, 35, 11, 359, 67, 212, 35, 281,
  1, 191, 117, 223, 19, 240, 1, 236, 42, 352, 11, 20, 39, 129, 80, 154, 29, 63, 26, 16, 34, 68, 71,
  416, 122, 79, 13, 64, 7, 348, 22, 312, 11, 71, 35, 1, 49, 2, 22, 526, 39, 27, 17, 0, 314, 250, 4,
  45, 41, 95, 29, 525, 138, 12, 14, 31, 1, 122, 17, 287, 43, 396, 14, 6, 23, 223, 11, 237, 53, 149,
  51, 286, 26, 14, 17, 133, 12, 33, 15, 12, 77, 222, 23, 42, 34, 28, 34, 73, 8, 19, 129, 100, 51,
  296, 19, 96, 34, 19, 5, 80, 4, 6, 29, 49, 38, 236, 13, 29, 42, 13, 43, 5, 69, 10, 126, 294, 29,
  127, 24, 51, 41, 77, 10, 11, 60, 911, 3, 244, 80, 45, 19, 348, 7, 707, 17, 182, 61, 24, 106, 45,
  12, 28, 114, 178, 7, 328, 49, 40, 24, 245, 41, 68, 9, 276, 14, 113, 84, 43, 105, 66, 169, 100, 4,
  39, 8, 42, 0, 35, 3, 841, 61, 208, 32, 108, 109, 96, 48, 129, 1, 954, 38, 320, 46, 318, 65, 302,
  37, 164, 18, 21, 55, 167, 99, 134, 95, 232, 106, 148, 20, 239, 6, 310, 11, 149, 5, 38, 12, 61, 12,
  40, 37, 141, 136, 189, 65, 28, 24, 123, 4, 477, 48, 80, 30, 134, 1, 364, 2, 17, 20, 80, 3, 1, 15,
  0, 0, 217, 15, 54, 23, 13, 66, 12, 59, 87, 9, 265, 100, 288, 6, 255, 230, 50, 5, 4, 0, 87, 1, 47,
  25, 211, 44, 351, 57, 58, 128, 480, 90, 0, 28, 103, 16, 30, 23, 162, 9, 162, 22, 38, 18, 429, 88,
  323, 22, 153, 7, 101, 13, 112, 15, 96, 33, 121, 47, 62, 84, 195, 34, 12, 98, 55, 58, 65, 34, 5,
  16, 824, 148, 102, 9, 115, 95, 19, 14, 280, 51, 79, 21, 108, 13, 38, 28, 174, 46, 263, 73, 142, 2,
  330, 6, 86, 0, 98, 63, 36, 4, 32, 20, 163, 2, 156, 0, 153, 86, 169, 15, 234, 11, 598, 43, 193, 4,
  170, 8, 49, 29, 28, 4, 226, 62, 76, 70, 15, 60, 98, 9, 60, 48, 107, 143, 15, 4, 100, 21, 76, 13,
  427, 84, 272, 119, 70, 75, 184, 38, 103, 5, 320, 65, 11, 8, 73, 9, 309, 27, 9, 10, 39, 80, 312,
  39, 107, 10, 97, 16, 163, 9, 179, 2, 23, 109, 86, 172, 346, 88, 9, 21, 1, 5, 44, 61, 352, 26, 72,
  0, 100, 40, 103, 26, 176, 15, 70, 30, 158, 32, 1, 6, 289, 225, 351, 28, 42, 102, 247, 20, 448, 26,
  261, 69, 410, 14, 63, 13, 23, 47, 138, 11, 239, 6, 20, 12, 174, 68, 97, 29, 32, 107, 32, 16, 458,
  13, 142, 91, 98, 16, 68, 24, 227, 222, 110, 4, 91, 14, 87, 18, 66, 3, 10, 72, 117, 30, 26, 2, 76,
  48, 117, 16, 25, 1, 59, 47, 372, 63, 3, 15, 57, 149, 97, 31, 49, 2, 57, 16, 288, 46, 15, 0, 303,
  41, 92, 5, 12, 89, 354, 56, 28, 6, 164, 39, 2, 77, 64, 14, 25, 70, 100, 85, 66, 0, 121, 11, 145,
  17, 321, 11, 194, 9, 68, 57, 154, 7, 25, 48, 27, 85, 271, 14, 8, 29, 13, 9, 130, 68, 67, 24, 639,
  46, 128, 82, 2, 143, 122, 148, 6, 3, 97, 74, 26, 2, 160, 46, 88, 11, 118, 34, 141, 17, 1, 27, 97,
  168, 135, 18, 556, 42, 187, 34, 185, 78, 184, 123, 382, 17, 298, 7, 304, 61, 42, 10, 208, 18, 152,
  75, 97, 29, 80, 58, 81, 48, 41, 19, 53, 36, 152, 19, 497, 6, 41, 4, 96, 13, 458, 23, 5, 25, 139,
  36, 88, 13, 55, 0, 55, 18, 55, 3, 10, 67, 40, 44, 3, 16, 90, 131, 10, 3, 79, 15, 32, 72, 187, 58,
  79, 47, 24, 179, 33, 14, 1, 4, 494, 121, 105, 48, 115, 25, 104, 103, 334, 1, 121, 25, 247, 23,
  149, 19, 24, 25, 17, 123, 551, 77, 56, 1, 5, 14, 43, 100, 268, 6, 129, 45, 17, 6, 170, 40, 109,
  148, 128, 4, 144, 2, 81, 23, 27, 118, 54, 4, 174, 222, 67, 7, 120, 58, 46, 23, 12, 67, 49, 18, 43,
  1, 237, 56, 0, 22, 13, 43, 93, 69, 406, 81, 169, 144,
]
