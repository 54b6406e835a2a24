{"last_language":"nuli","notebooks":[["nuli",{"heard":[],"drafts":[["nema",{"senses":[{"pieces":[{"generation":"above"},{"sex":"female"}]}]}],["dalo",{"senses":[{"pieces":[{"generation":"above"},{"sex":"male"}]}]}],["umbo",{"senses":[{"pieces":[{"generation":"far_above"}]}]}],["keki",{"senses":[{"pieces":[{"generation":"level"},{"age":"older"}]}]}],["pimi",{"senses":[{"pieces":[{"generation":"level"},{"age":"younger"}]}]}],["lulo",{"senses":[{"pieces":[{"generation":"below"},{"generation":"far_below"}]}]}]],"accepted":[["nema",{"senses":[{"pieces":[{"generation":"above"},{"sex":"female"}]}]}],["dalo",{"senses":[{"pieces":[{"generation":"above"},{"sex":"male"}]}]}],["umbo",{"senses":[{"pieces":[{"generation":"far_above"}]}]}],["keki",{"senses":[{"pieces":[{"generation":"level"},{"age":"older"}]}]}],["pimi",{"senses":[{"pieces":[{"generation":"level"},{"age":"younger"}]}]}],["lulo",{"senses":[{"pieces":[{"generation":"below"},{"generation":"far_below"}]}]}]],"chosen":[],"sung":["boat","song","shell","lamp"]}],["sevani",{"heard":[],"drafts":[["amu",{"senses":[{"pieces":[{"generation":"above"},{"link":"line"},{"link":"sisters"}]}]}],["sili",{"senses":[{"pieces":[{"generation":"level"},{"link":"siblings"},{"link":"sisters"}]}]}],["vetu",{"senses":[{"pieces":[{"generation":"above"},{"link":"brothers"},{"link":"crossed"}]}]}],["roko",{"senses":[{"pieces":[{"generation":"level"},{"link":"brothers"},{"link":"crossed"}]}]}],["oyo",{"senses":[{"pieces":[{"generation":"far_above"},{"generation":"far_below"},{"link":"line"},{"link":"siblings"},{"link":"sisters"},{"link":"brothers"},{"link":"crossed"}]}]}],["gawa",{"senses":[{"pieces":[{"link":"marriage"}]}]}],["nini",{"senses":[{"pieces":[{"link":"line"},{"link":"siblings"},{"link":"sisters"},{"link":"brothers"},{"link":"crossed"},{"generation":"below"}]}]}]],"accepted":[["amu",{"senses":[{"pieces":[{"generation":"above"},{"link":"line"},{"link":"sisters"}]}]}],["sili",{"senses":[{"pieces":[{"generation":"level"},{"link":"siblings"},{"link":"sisters"}]}]}],["vetu",{"senses":[{"pieces":[{"generation":"above"},{"link":"brothers"},{"link":"crossed"}]}]}],["roko",{"senses":[{"pieces":[{"generation":"level"},{"link":"brothers"},{"link":"crossed"}]}]}],["oyo",{"senses":[{"pieces":[{"generation":"far_above"},{"generation":"far_below"},{"link":"line"},{"link":"siblings"},{"link":"sisters"},{"link":"brothers"},{"link":"crossed"}]}]}],["gawa",{"senses":[{"pieces":[{"link":"marriage"}]}]}],["nini",{"senses":[{"pieces":[{"link":"line"},{"link":"siblings"},{"link":"sisters"},{"link":"brothers"},{"link":"crossed"},{"generation":"below"}]}]}]],"chosen":[],"sung":["bell","willow","drum","fish","plume","milk"]}],["torru",{"heard":[],"drafts":[["maru",{"senses":[{"pieces":[{"generation":"far_above"},{"generation":"above"},{"side":"mothers"},{"likeness":"alike"}]}]}],["toba",{"senses":[{"pieces":[{"generation":"far_above"},{"generation":"above"},{"side":"fathers"},{"likeness":"alike"}]}]}],["zuzu",{"senses":[{"pieces":[{"link":"sisters"},{"link":"brothers"},{"link":"siblings"},{"generation":"level"},{"likeness":"alike"}]}]}],["peli",{"senses":[{"pieces":[{"link":"sisters"},{"link":"brothers"},{"link":"siblings"},{"generation":"level"},{"likeness":"unlike"}]}]}],["yaka",{"senses":[{"pieces":[{"generation":"level"},{"link":"crossed"},{"link":"marriage"}]}]}],["hoke",{"senses":[{"pieces":[{"generation":"far_above"},{"generation":"above"},{"likeness":"unlike"}]},{"pieces":[{"generation":"far_above"},{"generation":"above"},{"side":"neither"}]}]}],["bibi",{"senses":[{"pieces":[{"generation":"below"},{"generation":"far_below"}]}]}]],"accepted":[["maru",{"senses":[{"pieces":[{"generation":"far_above"},{"generation":"above"},{"side":"mothers"},{"likeness":"alike"}]}]}],["toba",{"senses":[{"pieces":[{"generation":"far_above"},{"generation":"above"},{"side":"fathers"},{"likeness":"alike"}]}]}],["zuzu",{"senses":[{"pieces":[{"link":"sisters"},{"link":"brothers"},{"link":"siblings"},{"generation":"level"},{"likeness":"alike"}]}]}],["peli",{"senses":[{"pieces":[{"link":"sisters"},{"link":"brothers"},{"link":"siblings"},{"generation":"level"},{"likeness":"unlike"}]}]}],["yaka",{"senses":[{"pieces":[{"generation":"level"},{"link":"crossed"},{"link":"marriage"}]}]}],["hoke",{"senses":[{"pieces":[{"generation":"far_above"},{"generation":"above"},{"likeness":"unlike"}]},{"pieces":[{"generation":"far_above"},{"generation":"above"},{"side":"neither"}]}]}],["bibi",{"senses":[{"pieces":[{"generation":"below"},{"generation":"far_below"}]}]}]],"chosen":[],"sung":["stone","wool","pine","apple","key","fire"]}],["ishka",{"heard":[],"drafts":[["ena",{"senses":[{"pieces":[{"link":"line"},{"link":"siblings"},{"likeness":"alike"}]}]}],["osha",{"senses":[{"pieces":[{"link":"line"},{"link":"siblings"},{"likeness":"unlike"}]}]}],["kuma",{"senses":[{"pieces":[{"link":"sisters"},{"link":"brothers"},{"age":"older"}]}]}],["wiwi",{"senses":[{"pieces":[{"link":"sisters"},{"link":"brothers"},{"age":"younger"}]}]}],["tuhe",{"senses":[{"pieces":[{"link":"crossed"},{"side":"fathers"}]}]}],["sefo",{"senses":[{"pieces":[{"generation":"above"},{"generation":"below"},{"link":"marriage"}]},{"pieces":[{"generation":"above"},{"generation":"below"},{"link":"crossed"},{"side":"mothers"},{"side":"neither"}]}]}],["mido",{"senses":[{"pieces":[{"generation":"far_above"},{"generation":"far_below"},{"generation":"level"},{"link":"marriage"}]},{"pieces":[{"generation":"far_above"},{"generation":"far_below"},{"link":"crossed"},{"side":"mothers"},{"side":"neither"},{"generation":"level"}]}]}]],"accepted":[["ena",{"senses":[{"pieces":[{"link":"line"},{"link":"siblings"},{"likeness":"alike"}]}]}],["osha",{"senses":[{"pieces":[{"link":"line"},{"link":"siblings"},{"likeness":"unlike"}]}]}],["kuma",{"senses":[{"pieces":[{"link":"sisters"},{"link":"brothers"},{"age":"older"}]}]}],["wiwi",{"senses":[{"pieces":[{"link":"sisters"},{"link":"brothers"},{"age":"younger"}]}]}],["tuhe",{"senses":[{"pieces":[{"link":"crossed"},{"side":"fathers"}]}]}],["sefo",{"senses":[{"pieces":[{"generation":"above"},{"generation":"below"},{"link":"marriage"}]},{"pieces":[{"generation":"above"},{"generation":"below"},{"link":"crossed"},{"side":"mothers"},{"side":"neither"}]}]}],["mido",{"senses":[{"pieces":[{"generation":"far_above"},{"generation":"far_below"},{"generation":"level"},{"link":"marriage"}]},{"pieces":[{"generation":"far_above"},{"generation":"far_below"},{"link":"crossed"},{"side":"mothers"},{"side":"neither"},{"generation":"level"}]}]}]],"chosen":[],"sung":["turtle","breeze","compass","anchor","pearl"]}]],"losses":[]}
