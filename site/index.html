<!doctype html>
<html lang="en">
<head>
  <meta charset="utf-8">
  <meta name="viewport" content="width=device-width, initial-scale=1">
  <title>What Do I Call Her</title>
  <meta name="description" content="Ask an invented family what they call one another, work out their words, and sing the baby to sleep.">
  %SCRIPTS%
  %STYLES%
</head>
<body></body>
</html>
