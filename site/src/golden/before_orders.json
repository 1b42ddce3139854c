{"world":{"works":{"stock":{"plots":[{"brine":{"water":10054122,"dissolved":{"chalk":40720,"salt":305716,"bitter":61116}},"crust":{"chalk":196250,"salt":0,"bitter":0}},{"brine":{"water":10053325,"dissolved":{"chalk":40741,"salt":305903,"bitter":61148}},"crust":{"chalk":196158,"salt":0,"bitter":0}},{"brine":{"water":10052561,"dissolved":{"chalk":40759,"salt":306113,"bitter":61185}},"crust":{"chalk":196225,"salt":0,"bitter":0}},{"brine":{"water":10051659,"dissolved":{"chalk":40800,"salt":306560,"bitter":61262}},"crust":{"chalk":196296,"salt":0,"bitter":0}},{"brine":{"water":10050285,"dissolved":{"chalk":40820,"salt":306811,"bitter":61301}},"crust":{"chalk":196307,"salt":0,"bitter":0}},{"brine":{"water":10049090,"dissolved":{"chalk":40849,"salt":307157,"bitter":61360}},"crust":{"chalk":196329,"salt":0,"bitter":0}},{"brine":{"water":10048172,"dissolved":{"chalk":40858,"salt":307265,"bitter":61380}},"crust":{"chalk":196171,"salt":0,"bitter":0}},{"brine":{"water":7887449,"dissolved":{"chalk":47324,"salt":444568,"bitter":88236}},"crust":{"chalk":48175,"salt":0,"bitter":0}},{"brine":{"water":7887452,"dissolved":{"chalk":47324,"salt":444565,"bitter":88236}},"crust":{"chalk":47972,"salt":0,"bitter":0}},{"brine":{"water":7887449,"dissolved":{"chalk":47324,"salt":444559,"bitter":88236}},"crust":{"chalk":47824,"salt":0,"bitter":0}},{"brine":{"water":7887448,"dissolved":{"chalk":47324,"salt":444555,"bitter":88235}},"crust":{"chalk":47835,"salt":0,"bitter":0}},{"brine":{"water":7887447,"dissolved":{"chalk":47324,"salt":444551,"bitter":88233}},"crust":{"chalk":47611,"salt":0,"bitter":0}},{"brine":{"water":3879397,"dissolved":{"chalk":23276,"salt":751212,"bitter":110005}},"crust":{"chalk":35651,"salt":0,"bitter":0}},{"brine":{"water":3879395,"dissolved":{"chalk":23276,"salt":751212,"bitter":110005}},"crust":{"chalk":34134,"salt":0,"bitter":0}},{"brine":{"water":3879393,"dissolved":{"chalk":23276,"salt":751213,"bitter":110005}},"crust":{"chalk":33843,"salt":0,"bitter":0}},{"brine":{"water":3879394,"dissolved":{"chalk":23276,"salt":751213,"bitter":110005}},"crust":{"chalk":33702,"salt":0,"bitter":0}},{"brine":{"water":0,"dissolved":{"chalk":0,"salt":0,"bitter":0}},"crust":{"chalk":0,"salt":0,"bitter":0}},{"brine":{"water":0,"dissolved":{"chalk":0,"salt":0,"bitter":0}},"crust":{"chalk":0,"salt":0,"bitter":0}},{"brine":{"water":0,"dissolved":{"chalk":0,"salt":0,"bitter":0}},"crust":{"chalk":0,"salt":0,"bitter":0}},{"brine":{"water":0,"dissolved":{"chalk":0,"salt":0,"bitter":0}},"crust":{"chalk":0,"salt":0,"bitter":0}},{"brine":{"water":10054308,"dissolved":{"chalk":40720,"salt":305717,"bitter":61114}},"crust":{"chalk":114618,"salt":0,"bitter":0}},{"brine":{"water":10053409,"dissolved":{"chalk":40740,"salt":305906,"bitter":61149}},"crust":{"chalk":114464,"salt":0,"bitter":0}},{"brine":{"water":10053057,"dissolved":{"chalk":40760,"salt":306129,"bitter":61189}},"crust":{"chalk":114473,"salt":0,"bitter":0}},{"brine":{"water":10052233,"dissolved":{"chalk":40801,"salt":306574,"bitter":61261}},"crust":{"chalk":114469,"salt":0,"bitter":0}},{"brine":{"water":10050006,"dissolved":{"chalk":40820,"salt":306801,"bitter":61301}},"crust":{"chalk":114460,"salt":0,"bitter":0}},{"brine":{"water":10048371,"dissolved":{"chalk":40849,"salt":307140,"bitter":61356}},"crust":{"chalk":114472,"salt":0,"bitter":0}},{"brine":{"water":10047507,"dissolved":{"chalk":40860,"salt":307249,"bitter":61377}},"crust":{"chalk":114281,"salt":0,"bitter":0}},{"brine":{"water":7887445,"dissolved":{"chalk":47324,"salt":444568,"bitter":88236}},"crust":{"chalk":48477,"salt":0,"bitter":0}},{"brine":{"water":7887449,"dissolved":{"chalk":47324,"salt":444567,"bitter":88237}},"crust":{"chalk":48206,"salt":0,"bitter":0}},{"brine":{"water":7887452,"dissolved":{"chalk":47324,"salt":444559,"bitter":88237}},"crust":{"chalk":48214,"salt":0,"bitter":0}},{"brine":{"water":7887449,"dissolved":{"chalk":47324,"salt":444556,"bitter":88236}},"crust":{"chalk":48116,"salt":0,"bitter":0}},{"brine":{"water":7887450,"dissolved":{"chalk":47324,"salt":444552,"bitter":88233}},"crust":{"chalk":47790,"salt":0,"bitter":0}},{"brine":{"water":3879395,"dissolved":{"chalk":23276,"salt":751210,"bitter":110005}},"crust":{"chalk":34155,"salt":0,"bitter":0}},{"brine":{"water":3879396,"dissolved":{"chalk":23276,"salt":751213,"bitter":110005}},"crust":{"chalk":33936,"salt":0,"bitter":0}},{"brine":{"water":3879396,"dissolved":{"chalk":23276,"salt":751216,"bitter":110005}},"crust":{"chalk":33805,"salt":0,"bitter":0}},{"brine":{"water":3879396,"dissolved":{"chalk":23276,"salt":751216,"bitter":110005}},"crust":{"chalk":33605,"salt":0,"bitter":0}},{"brine":{"water":0,"dissolved":{"chalk":0,"salt":0,"bitter":0}},"crust":{"chalk":0,"salt":0,"bitter":0}},{"brine":{"water":0,"dissolved":{"chalk":0,"salt":0,"bitter":0}},"crust":{"chalk":0,"salt":0,"bitter":0}},{"brine":{"water":0,"dissolved":{"chalk":0,"salt":0,"bitter":0}},"crust":{"chalk":0,"salt":0,"bitter":0}},{"brine":{"water":0,"dissolved":{"chalk":0,"salt":0,"bitter":0}},"crust":{"chalk":0,"salt":0,"bitter":0}},{"brine":{"water":10054122,"dissolved":{"chalk":40725,"salt":305759,"bitter":61124}},"crust":{"chalk":114574,"salt":0,"bitter":0}},{"brine":{"water":10053322,"dissolved":{"chalk":40737,"salt":305861,"bitter":61141}},"crust":{"chalk":114403,"salt":0,"bitter":0}},{"brine":{"water":10052564,"dissolved":{"chalk":40769,"salt":306207,"bitter":61203}},"crust":{"chalk":114333,"salt":0,"bitter":0}},{"brine":{"water":10051664,"dissolved":{"chalk":40794,"salt":306464,"bitter":61247}},"crust":{"chalk":114296,"salt":0,"bitter":0}},{"brine":{"water":10050286,"dissolved":{"chalk":40826,"salt":306887,"bitter":61314}},"crust":{"chalk":114270,"salt":0,"bitter":0}},{"brine":{"water":10049090,"dissolved":{"chalk":40842,"salt":307080,"bitter":61347}},"crust":{"chalk":114256,"salt":0,"bitter":0}},{"brine":{"water":10048172,"dissolved":{"chalk":40859,"salt":307265,"bitter":61381}},"crust":{"chalk":114098,"salt":0,"bitter":0}},{"brine":{"water":7887444,"dissolved":{"chalk":47324,"salt":444569,"bitter":88236}},"crust":{"chalk":50313,"salt":0,"bitter":0}},{"brine":{"water":7887446,"dissolved":{"chalk":47324,"salt":444567,"bitter":88237}},"crust":{"chalk":48661,"salt":0,"bitter":0}},{"brine":{"water":7887449,"dissolved":{"chalk":47324,"salt":444561,"bitter":88237}},"crust":{"chalk":48514,"salt":0,"bitter":0}},{"brine":{"water":7887452,"dissolved":{"chalk":47324,"salt":444556,"bitter":88237}},"crust":{"chalk":48421,"salt":0,"bitter":0}},{"brine":{"water":7887450,"dissolved":{"chalk":47324,"salt":444554,"bitter":88237}},"crust":{"chalk":48112,"salt":0,"bitter":0}},{"brine":{"water":3879392,"dissolved":{"chalk":23276,"salt":751209,"bitter":110005}},"crust":{"chalk":33841,"salt":0,"bitter":0}},{"brine":{"water":3879396,"dissolved":{"chalk":23276,"salt":751213,"bitter":110005}},"crust":{"chalk":33805,"salt":0,"bitter":0}},{"brine":{"water":3879397,"dissolved":{"chalk":23276,"salt":751217,"bitter":110005}},"crust":{"chalk":33707,"salt":0,"bitter":0}},{"brine":{"water":3879396,"dissolved":{"chalk":23276,"salt":751217,"bitter":110005}},"crust":{"chalk":33597,"salt":0,"bitter":0}},{"brine":{"water":0,"dissolved":{"chalk":0,"salt":0,"bitter":0}},"crust":{"chalk":0,"salt":0,"bitter":0}},{"brine":{"water":0,"dissolved":{"chalk":0,"salt":0,"bitter":0}},"crust":{"chalk":0,"salt":0,"bitter":0}},{"brine":{"water":0,"dissolved":{"chalk":0,"salt":0,"bitter":0}},"crust":{"chalk":0,"salt":0,"bitter":0}},{"brine":{"water":0,"dissolved":{"chalk":0,"salt":0,"bitter":0}},"crust":{"chalk":0,"salt":0,"bitter":0}},{"brine":{"water":8470241,"dissolved":{"chalk":41833,"salt":316773,"bitter":63093}},"crust":{"chalk":85088,"salt":0,"bitter":0}},{"brine":{"water":8470245,"dissolved":{"chalk":41837,"salt":316777,"bitter":63097}},"crust":{"chalk":84989,"salt":0,"bitter":0}},{"brine":{"water":8470249,"dissolved":{"chalk":41838,"salt":316781,"bitter":63101}},"crust":{"chalk":84946,"salt":0,"bitter":0}},{"brine":{"water":8470253,"dissolved":{"chalk":41841,"salt":316785,"bitter":63104}},"crust":{"chalk":84935,"salt":0,"bitter":0}},{"brine":{"water":8470257,"dissolved":{"chalk":41845,"salt":316786,"bitter":63105}},"crust":{"chalk":84908,"salt":0,"bitter":0}},{"brine":{"water":8470261,"dissolved":{"chalk":41849,"salt":316789,"bitter":63109}},"crust":{"chalk":84900,"salt":0,"bitter":0}},{"brine":{"water":8470265,"dissolved":{"chalk":41853,"salt":316793,"bitter":63113}},"crust":{"chalk":84862,"salt":0,"bitter":0}},{"brine":{"water":8470269,"dissolved":{"chalk":41857,"salt":316797,"bitter":63117}},"crust":{"chalk":84730,"salt":0,"bitter":0}},{"brine":{"water":6670026,"dissolved":{"chalk":40020,"salt":506472,"bitter":100960}},"crust":{"chalk":62561,"salt":0,"bitter":0}},{"brine":{"water":6670023,"dissolved":{"chalk":40020,"salt":506472,"bitter":100960}},"crust":{"chalk":60384,"salt":0,"bitter":0}},{"brine":{"water":6670019,"dissolved":{"chalk":40020,"salt":506471,"bitter":100958}},"crust":{"chalk":60203,"salt":0,"bitter":0}},{"brine":{"water":6670016,"dissolved":{"chalk":40020,"salt":506470,"bitter":100957}},"crust":{"chalk":60210,"salt":0,"bitter":0}},{"brine":{"water":6670012,"dissolved":{"chalk":40020,"salt":506469,"bitter":100957}},"crust":{"chalk":59936,"salt":0,"bitter":0}},{"brine":{"water":3183149,"dissolved":{"chalk":19098,"salt":641095,"bitter":125287}},"crust":{"chalk":46252,"salt":0,"bitter":0}},{"brine":{"water":3183152,"dissolved":{"chalk":19098,"salt":641096,"bitter":125287}},"crust":{"chalk":46224,"salt":0,"bitter":0}},{"brine":{"water":3183151,"dissolved":{"chalk":19098,"salt":641096,"bitter":125286}},"crust":{"chalk":46253,"salt":0,"bitter":0}},{"brine":{"water":3183152,"dissolved":{"chalk":19098,"salt":641097,"bitter":125285}},"crust":{"chalk":46174,"salt":0,"bitter":0}},{"brine":{"water":0,"dissolved":{"chalk":0,"salt":0,"bitter":0}},"crust":{"chalk":0,"salt":0,"bitter":0}},{"brine":{"water":0,"dissolved":{"chalk":0,"salt":0,"bitter":0}},"crust":{"chalk":1,"salt":101,"bitter":75}},{"brine":{"water":0,"dissolved":{"chalk":0,"salt":0,"bitter":0}},"crust":{"chalk":40,"salt":1468,"bitter":947}},{"brine":{"water":8470242,"dissolved":{"chalk":41833,"salt":316773,"bitter":63093}},"crust":{"chalk":85125,"salt":0,"bitter":0}},{"brine":{"water":8470246,"dissolved":{"chalk":41837,"salt":316777,"bitter":63097}},"crust":{"chalk":85042,"salt":0,"bitter":0}},{"brine":{"water":8470250,"dissolved":{"chalk":41841,"salt":316781,"bitter":63101}},"crust":{"chalk":85061,"salt":0,"bitter":0}},{"brine":{"water":8470254,"dissolved":{"chalk":41842,"salt":316785,"bitter":63105}},"crust":{"chalk":85004,"salt":0,"bitter":0}},{"brine":{"water":8470257,"dissolved":{"chalk":41845,"salt":316789,"bitter":63107}},"crust":{"chalk":85004,"salt":0,"bitter":0}},{"brine":{"water":8470261,"dissolved":{"chalk":41849,"salt":316790,"bitter":63109}},"crust":{"chalk":85052,"salt":0,"bitter":0}},{"brine":{"water":8470265,"dissolved":{"chalk":41853,"salt":316793,"bitter":63113}},"crust":{"chalk":85028,"salt":0,"bitter":0}},{"brine":{"water":8470269,"dissolved":{"chalk":41857,"salt":316797,"bitter":63117}},"crust":{"chalk":84890,"salt":0,"bitter":0}},{"brine":{"water":6670025,"dissolved":{"chalk":40020,"salt":506472,"bitter":100960}},"crust":{"chalk":60398,"salt":0,"bitter":0}},{"brine":{"water":6670023,"dissolved":{"chalk":40020,"salt":506472,"bitter":100960}},"crust":{"chalk":60096,"salt":0,"bitter":0}},{"brine":{"water":6670019,"dissolved":{"chalk":40020,"salt":506472,"bitter":100959}},"crust":{"chalk":60040,"salt":0,"bitter":0}},{"brine":{"water":6670015,"dissolved":{"chalk":40020,"salt":506472,"bitter":100957}},"crust":{"chalk":60015,"salt":0,"bitter":0}},{"brine":{"water":6670011,"dissolved":{"chalk":40020,"salt":506469,"bitter":100957}},"crust":{"chalk":59802,"salt":0,"bitter":0}},{"brine":{"water":3183152,"dissolved":{"chalk":19098,"salt":641096,"bitter":125287}},"crust":{"chalk":46414,"salt":0,"bitter":0}},{"brine":{"water":3183152,"dissolved":{"chalk":19098,"salt":641097,"bitter":125287}},"crust":{"chalk":46347,"salt":0,"bitter":0}},{"brine":{"water":3183154,"dissolved":{"chalk":19098,"salt":641098,"bitter":125287}},"crust":{"chalk":46231,"salt":0,"bitter":0}},{"brine":{"water":3183155,"dissolved":{"chalk":19098,"salt":641098,"bitter":125288}},"crust":{"chalk":46143,"salt":0,"bitter":0}},{"brine":{"water":0,"dissolved":{"chalk":0,"salt":0,"bitter":0}},"crust":{"chalk":0,"salt":0,"bitter":0}},{"brine":{"water":0,"dissolved":{"chalk":0,"salt":0,"bitter":0}},"crust":{"chalk":0,"salt":0,"bitter":0}},{"brine":{"water":0,"dissolved":{"chalk":0,"salt":0,"bitter":0}},"crust":{"chalk":0,"salt":0,"bitter":0}},{"brine":{"water":8470242,"dissolved":{"chalk":41833,"salt":316773,"bitter":63093}},"crust":{"chalk":85159,"salt":0,"bitter":0}},{"brine":{"water":8470246,"dissolved":{"chalk":41837,"salt":316777,"bitter":63097}},"crust":{"chalk":85066,"salt":0,"bitter":0}},{"brine":{"water":8470250,"dissolved":{"chalk":41841,"salt":316781,"bitter":63101}},"crust":{"chalk":85116,"salt":0,"bitter":0}},{"brine":{"water":8470254,"dissolved":{"chalk":41845,"salt":316785,"bitter":63105}},"crust":{"chalk":85144,"salt":0,"bitter":0}},{"brine":{"water":8470258,"dissolved":{"chalk":41846,"salt":316789,"bitter":63109}},"crust":{"chalk":85214,"salt":0,"bitter":0}},{"brine":{"water":8470262,"dissolved":{"chalk":41849,"salt":316793,"bitter":63110}},"crust":{"chalk":85191,"salt":0,"bitter":0}},{"brine":{"water":8470266,"dissolved":{"chalk":41853,"salt":316797,"bitter":63113}},"crust":{"chalk":85209,"salt":0,"bitter":0}},{"brine":{"water":8470270,"dissolved":{"chalk":41857,"salt":316798,"bitter":63117}},"crust":{"chalk":85089,"salt":0,"bitter":0}},{"brine":{"water":6670024,"dissolved":{"chalk":40020,"salt":506472,"bitter":100960}},"crust":{"chalk":60155,"salt":0,"bitter":0}},{"brine":{"water":6670022,"dissolved":{"chalk":40020,"salt":506472,"bitter":100960}},"crust":{"chalk":59912,"salt":0,"bitter":0}},{"brine":{"water":6670018,"dissolved":{"chalk":40020,"salt":506472,"bitter":100960}},"crust":{"chalk":59825,"salt":0,"bitter":0}},{"brine":{"water":6670014,"dissolved":{"chalk":40020,"salt":506472,"bitter":100957}},"crust":{"chalk":59869,"salt":0,"bitter":0}},{"brine":{"water":6670010,"dissolved":{"chalk":40020,"salt":506473,"bitter":100957}},"crust":{"chalk":59710,"salt":0,"bitter":0}},{"brine":{"water":3183152,"dissolved":{"chalk":19098,"salt":641097,"bitter":125287}},"crust":{"chalk":47699,"salt":0,"bitter":0}},{"brine":{"water":3183152,"dissolved":{"chalk":19098,"salt":641097,"bitter":125287}},"crust":{"chalk":46556,"salt":0,"bitter":0}},{"brine":{"water":3183156,"dissolved":{"chalk":19098,"salt":641098,"bitter":125288}},"crust":{"chalk":46397,"salt":0,"bitter":0}},{"brine":{"water":3183159,"dissolved":{"chalk":19098,"salt":641098,"bitter":125289}},"crust":{"chalk":46354,"salt":0,"bitter":0}},{"brine":{"water":0,"dissolved":{"chalk":0,"salt":0,"bitter":0}},"crust":{"chalk":0,"salt":0,"bitter":0}},{"brine":{"water":0,"dissolved":{"chalk":0,"salt":0,"bitter":0}},"crust":{"chalk":0,"salt":0,"bitter":0}},{"brine":{"water":0,"dissolved":{"chalk":0,"salt":0,"bitter":0}},"crust":{"chalk":0,"salt":0,"bitter":0}},{"brine":{"water":636587,"dissolved":{"chalk":3819,"salt":33782,"bitter":6759}},"crust":{"chalk":95198,"salt":0,"bitter":0}},{"brine":{"water":562191,"dissolved":{"chalk":3373,"salt":29836,"bitter":5968}},"crust":{"chalk":95147,"salt":0,"bitter":0}},{"brine":{"water":663579,"dissolved":{"chalk":3981,"salt":35218,"bitter":7043}},"crust":{"chalk":95158,"salt":0,"bitter":0}},{"brine":{"water":699697,"dissolved":{"chalk":4198,"salt":37149,"bitter":7431}},"crust":{"chalk":95163,"salt":0,"bitter":0}},{"brine":{"water":648552,"dissolved":{"chalk":3891,"salt":34447,"bitter":6890}},"crust":{"chalk":95216,"salt":0,"bitter":0}},{"brine":{"water":634531,"dissolved":{"chalk":3807,"salt":33705,"bitter":6741}},"crust":{"chalk":95190,"salt":0,"bitter":0}},{"brine":{"water":6283390,"dissolved":{"chalk":37700,"salt":331372,"bitter":66229}},"crust":{"chalk":51948,"salt":0,"bitter":0}},{"brine":{"water":6243142,"dissolved":{"chalk":37458,"salt":329599,"bitter":65850}},"crust":{"chalk":51842,"salt":0,"bitter":0}},{"brine":{"water":6334829,"dissolved":{"chalk":38008,"salt":336218,"bitter":67049}},"crust":{"chalk":51960,"salt":0,"bitter":0}},{"brine":{"water":6504934,"dissolved":{"chalk":39029,"salt":347092,"bitter":69096}},"crust":{"chalk":51819,"salt":0,"bitter":0}},{"brine":{"water":6830759,"dissolved":{"chalk":40984,"salt":367480,"bitter":72944}},"crust":{"chalk":51736,"salt":0,"bitter":0}},{"brine":{"water":3035969,"dissolved":{"chalk":18215,"salt":481004,"bitter":95155}},"crust":{"chalk":40559,"salt":0,"bitter":0}},{"brine":{"water":3035971,"dissolved":{"chalk":18215,"salt":481005,"bitter":95155}},"crust":{"chalk":39251,"salt":0,"bitter":0}},{"brine":{"water":3035974,"dissolved":{"chalk":18215,"salt":481005,"bitter":95155}},"crust":{"chalk":39145,"salt":0,"bitter":0}},{"brine":{"water":3035978,"dissolved":{"chalk":18215,"salt":481006,"bitter":95154}},"crust":{"chalk":39050,"salt":0,"bitter":0}},{"brine":{"water":0,"dissolved":{"chalk":0,"salt":0,"bitter":0}},"crust":{"chalk":0,"salt":0,"bitter":0}},{"brine":{"water":0,"dissolved":{"chalk":0,"salt":0,"bitter":0}},"crust":{"chalk":0,"salt":0,"bitter":0}},{"brine":{"water":0,"dissolved":{"chalk":0,"salt":0,"bitter":0}},"crust":{"chalk":0,"salt":0,"bitter":0}},{"brine":{"water":0,"dissolved":{"chalk":0,"salt":0,"bitter":0}},"crust":{"chalk":0,"salt":0,"bitter":0}},{"brine":{"water":0,"dissolved":{"chalk":0,"salt":0,"bitter":0}},"crust":{"chalk":0,"salt":0,"bitter":0}},{"brine":{"water":779773,"dissolved":{"chalk":4678,"salt":41368,"bitter":8275}},"crust":{"chalk":95173,"salt":0,"bitter":0}},{"brine":{"water":734430,"dissolved":{"chalk":4406,"salt":38974,"bitter":7795}},"crust":{"chalk":95135,"salt":0,"bitter":0}},{"brine":{"water":659662,"dissolved":{"chalk":3957,"salt":35019,"bitter":7003}},"crust":{"chalk":95135,"salt":0,"bitter":0}},{"brine":{"water":547456,"dissolved":{"chalk":3284,"salt":29070,"bitter":5813}},"crust":{"chalk":95150,"salt":0,"bitter":0}},{"brine":{"water":533053,"dissolved":{"chalk":3198,"salt":28311,"bitter":5661}},"crust":{"chalk":95105,"salt":0,"bitter":0}},{"brine":{"water":593004,"dissolved":{"chalk":3558,"salt":31499,"bitter":6299}},"crust":{"chalk":95127,"salt":0,"bitter":0}},{"brine":{"water":6558615,"dissolved":{"chalk":39351,"salt":346518,"bitter":69273}},"crust":{"chalk":53353,"salt":0,"bitter":0}},{"brine":{"water":6263690,"dissolved":{"chalk":37582,"salt":330712,"bitter":66086}},"crust":{"chalk":52174,"salt":0,"bitter":0}},{"brine":{"water":6185742,"dissolved":{"chalk":37114,"salt":328011,"bitter":65433}},"crust":{"chalk":52099,"salt":0,"bitter":0}},{"brine":{"water":6430927,"dissolved":{"chalk":38585,"salt":342863,"bitter":68267}},"crust":{"chalk":51962,"salt":0,"bitter":0}},{"brine":{"water":6755997,"dissolved":{"chalk":40535,"salt":363107,"bitter":72091}},"crust":{"chalk":51906,"salt":0,"bitter":0}},{"brine":{"water":3035971,"dissolved":{"chalk":18215,"salt":481005,"bitter":95155}},"crust":{"chalk":39243,"salt":0,"bitter":0}},{"brine":{"water":3035971,"dissolved":{"chalk":18215,"salt":481005,"bitter":95155}},"crust":{"chalk":39207,"salt":0,"bitter":0}},{"brine":{"water":3035974,"dissolved":{"chalk":18215,"salt":481005,"bitter":95155}},"crust":{"chalk":39115,"salt":0,"bitter":0}},{"brine":{"water":3035978,"dissolved":{"chalk":18215,"salt":481006,"bitter":95156}},"crust":{"chalk":39058,"salt":0,"bitter":0}},{"brine":{"water":0,"dissolved":{"chalk":0,"salt":0,"bitter":0}},"crust":{"chalk":0,"salt":0,"bitter":0}},{"brine":{"water":0,"dissolved":{"chalk":0,"salt":0,"bitter":0}},"crust":{"chalk":0,"salt":0,"bitter":0}},{"brine":{"water":0,"dissolved":{"chalk":0,"salt":0,"bitter":0}},"crust":{"chalk":0,"salt":0,"bitter":0}},{"brine":{"water":0,"dissolved":{"chalk":0,"salt":0,"bitter":0}},"crust":{"chalk":0,"salt":0,"bitter":0}},{"brine":{"water":0,"dissolved":{"chalk":0,"salt":0,"bitter":0}},"crust":{"chalk":0,"salt":0,"bitter":0}},{"brine":{"water":2979106,"dissolved":{"chalk":17874,"salt":311337,"bitter":62257}},"crust":{"chalk":23588,"salt":0,"bitter":0}},{"brine":{"water":2979109,"dissolved":{"chalk":17874,"salt":311341,"bitter":62261}},"crust":{"chalk":23598,"salt":0,"bitter":0}},{"brine":{"water":2979113,"dissolved":{"chalk":17874,"salt":311344,"bitter":62265}},"crust":{"chalk":23599,"salt":0,"bitter":0}},{"brine":{"water":2979117,"dissolved":{"chalk":17874,"salt":311345,"bitter":62269}},"crust":{"chalk":23614,"salt":0,"bitter":0}},{"brine":{"water":2979121,"dissolved":{"chalk":17874,"salt":311349,"bitter":62273}},"crust":{"chalk":23600,"salt":0,"bitter":0}},{"brine":{"water":2979125,"dissolved":{"chalk":17874,"salt":311353,"bitter":62276}},"crust":{"chalk":23613,"salt":0,"bitter":0}},{"brine":{"water":2979129,"dissolved":{"chalk":17874,"salt":311357,"bitter":62277}},"crust":{"chalk":23645,"salt":0,"bitter":0}},{"brine":{"water":0,"dissolved":{"chalk":0,"salt":0,"bitter":0}},"crust":{"chalk":0,"salt":0,"bitter":0}},{"brine":{"water":0,"dissolved":{"chalk":0,"salt":0,"bitter":0}},"crust":{"chalk":0,"salt":0,"bitter":0}},{"brine":{"water":0,"dissolved":{"chalk":0,"salt":0,"bitter":0}},"crust":{"chalk":0,"salt":0,"bitter":0}},{"brine":{"water":0,"dissolved":{"chalk":0,"salt":0,"bitter":0}},"crust":{"chalk":0,"salt":0,"bitter":0}},{"brine":{"water":0,"dissolved":{"chalk":0,"salt":0,"bitter":0}},"crust":{"chalk":0,"salt":0,"bitter":0}},{"brine":{"water":0,"dissolved":{"chalk":0,"salt":0,"bitter":0}},"crust":{"chalk":0,"salt":0,"bitter":0}},{"brine":{"water":0,"dissolved":{"chalk":0,"salt":0,"bitter":0}},"crust":{"chalk":0,"salt":0,"bitter":0}},{"brine":{"water":0,"dissolved":{"chalk":0,"salt":0,"bitter":0}},"crust":{"chalk":0,"salt":0,"bitter":0}},{"brine":{"water":0,"dissolved":{"chalk":0,"salt":0,"bitter":0}},"crust":{"chalk":0,"salt":0,"bitter":0}},{"brine":{"water":0,"dissolved":{"chalk":0,"salt":0,"bitter":0}},"crust":{"chalk":0,"salt":0,"bitter":0}},{"brine":{"water":0,"dissolved":{"chalk":0,"salt":0,"bitter":0}},"crust":{"chalk":0,"salt":0,"bitter":0}},{"brine":{"water":0,"dissolved":{"chalk":0,"salt":0,"bitter":0}},"crust":{"chalk":0,"salt":0,"bitter":0}},{"brine":{"water":0,"dissolved":{"chalk":0,"salt":0,"bitter":0}},"crust":{"chalk":0,"salt":0,"bitter":0}},{"brine":{"water":2979108,"dissolved":{"chalk":17874,"salt":311337,"bitter":62257}},"crust":{"chalk":23614,"salt":0,"bitter":0}},{"brine":{"water":2979111,"dissolved":{"chalk":17874,"salt":311341,"bitter":62261}},"crust":{"chalk":23654,"salt":0,"bitter":0}},{"brine":{"water":2979115,"dissolved":{"chalk":17874,"salt":311345,"bitter":62265}},"crust":{"chalk":23630,"salt":0,"bitter":0}},{"brine":{"water":2979119,"dissolved":{"chalk":17874,"salt":311349,"bitter":62269}},"crust":{"chalk":23667,"salt":0,"bitter":0}},{"brine":{"water":2979123,"dissolved":{"chalk":17874,"salt":311349,"bitter":62273}},"crust":{"chalk":23648,"salt":0,"bitter":0}},{"brine":{"water":2979127,"dissolved":{"chalk":17874,"salt":311353,"bitter":62277}},"crust":{"chalk":23661,"salt":0,"bitter":0}},{"brine":{"water":2979131,"dissolved":{"chalk":17874,"salt":311357,"bitter":62279}},"crust":{"chalk":23688,"salt":0,"bitter":0}},{"brine":{"water":0,"dissolved":{"chalk":0,"salt":0,"bitter":0}},"crust":{"chalk":0,"salt":0,"bitter":0}},{"brine":{"water":0,"dissolved":{"chalk":0,"salt":0,"bitter":0}},"crust":{"chalk":0,"salt":0,"bitter":0}},{"brine":{"water":0,"dissolved":{"chalk":0,"salt":0,"bitter":0}},"crust":{"chalk":0,"salt":0,"bitter":0}},{"brine":{"water":0,"dissolved":{"chalk":0,"salt":0,"bitter":0}},"crust":{"chalk":0,"salt":0,"bitter":0}},{"brine":{"water":0,"dissolved":{"chalk":0,"salt":0,"bitter":0}},"crust":{"chalk":0,"salt":0,"bitter":0}},{"brine":{"water":0,"dissolved":{"chalk":0,"salt":0,"bitter":0}},"crust":{"chalk":0,"salt":0,"bitter":0}},{"brine":{"water":0,"dissolved":{"chalk":0,"salt":0,"bitter":0}},"crust":{"chalk":0,"salt":0,"bitter":0}},{"brine":{"water":0,"dissolved":{"chalk":0,"salt":0,"bitter":0}},"crust":{"chalk":0,"salt":0,"bitter":0}},{"brine":{"water":0,"dissolved":{"chalk":0,"salt":0,"bitter":0}},"crust":{"chalk":0,"salt":0,"bitter":0}},{"brine":{"water":0,"dissolved":{"chalk":0,"salt":0,"bitter":0}},"crust":{"chalk":0,"salt":0,"bitter":0}},{"brine":{"water":0,"dissolved":{"chalk":0,"salt":0,"bitter":0}},"crust":{"chalk":0,"salt":0,"bitter":0}},{"brine":{"water":0,"dissolved":{"chalk":0,"salt":0,"bitter":0}},"crust":{"chalk":0,"salt":0,"bitter":0}},{"brine":{"water":0,"dissolved":{"chalk":0,"salt":0,"bitter":0}},"crust":{"chalk":0,"salt":0,"bitter":0}},{"brine":{"water":2979108,"dissolved":{"chalk":17874,"salt":311337,"bitter":62258}},"crust":{"chalk":23609,"salt":0,"bitter":0}},{"brine":{"water":2979112,"dissolved":{"chalk":17874,"salt":311341,"bitter":62261}},"crust":{"chalk":23638,"salt":0,"bitter":0}},{"brine":{"water":2979116,"dissolved":{"chalk":17874,"salt":311345,"bitter":62265}},"crust":{"chalk":23652,"salt":0,"bitter":0}},{"brine":{"water":2979120,"dissolved":{"chalk":17874,"salt":311349,"bitter":62269}},"crust":{"chalk":23668,"salt":0,"bitter":0}},{"brine":{"water":2979124,"dissolved":{"chalk":17874,"salt":311349,"bitter":62273}},"crust":{"chalk":23655,"salt":0,"bitter":0}},{"brine":{"water":2979128,"dissolved":{"chalk":17874,"salt":311353,"bitter":62277}},"crust":{"chalk":23683,"salt":0,"bitter":0}},{"brine":{"water":2979131,"dissolved":{"chalk":17874,"salt":311357,"bitter":62280}},"crust":{"chalk":23671,"salt":0,"bitter":0}},{"brine":{"water":0,"dissolved":{"chalk":0,"salt":0,"bitter":0}},"crust":{"chalk":0,"salt":0,"bitter":0}},{"brine":{"water":0,"dissolved":{"chalk":0,"salt":0,"bitter":0}},"crust":{"chalk":0,"salt":0,"bitter":0}},{"brine":{"water":0,"dissolved":{"chalk":0,"salt":0,"bitter":0}},"crust":{"chalk":0,"salt":0,"bitter":0}},{"brine":{"water":0,"dissolved":{"chalk":0,"salt":0,"bitter":0}},"crust":{"chalk":0,"salt":0,"bitter":0}},{"brine":{"water":0,"dissolved":{"chalk":0,"salt":0,"bitter":0}},"crust":{"chalk":0,"salt":0,"bitter":0}},{"brine":{"water":0,"dissolved":{"chalk":0,"salt":0,"bitter":0}},"crust":{"chalk":0,"salt":0,"bitter":0}},{"brine":{"water":0,"dissolved":{"chalk":0,"salt":0,"bitter":0}},"crust":{"chalk":0,"salt":0,"bitter":0}},{"brine":{"water":0,"dissolved":{"chalk":0,"salt":0,"bitter":0}},"crust":{"chalk":0,"salt":0,"bitter":0}},{"brine":{"water":0,"dissolved":{"chalk":0,"salt":0,"bitter":0}},"crust":{"chalk":0,"salt":0,"bitter":0}},{"brine":{"water":0,"dissolved":{"chalk":0,"salt":0,"bitter":0}},"crust":{"chalk":0,"salt":0,"bitter":0}},{"brine":{"water":0,"dissolved":{"chalk":0,"salt":0,"bitter":0}},"crust":{"chalk":0,"salt":0,"bitter":0}},{"brine":{"water":0,"dissolved":{"chalk":0,"salt":0,"bitter":0}},"crust":{"chalk":0,"salt":0,"bitter":0}},{"brine":{"water":0,"dissolved":{"chalk":0,"salt":0,"bitter":0}},"crust":{"chalk":0,"salt":0,"bitter":0}}],"heaps":[{"chalk":0,"salt":0,"bitter":0},{"chalk":90072,"salt":3603817,"bitter":5419},{"chalk":63217,"salt":2528773,"bitter":8566},{"chalk":61792,"salt":2293834,"bitter":7994},{"chalk":127496,"salt":5101477,"bitter":7049},{"chalk":0,"salt":0,"bitter":0},{"chalk":0,"salt":0,"bitter":0},{"chalk":0,"salt":0,"bitter":0},{"chalk":40799,"salt":1632483,"bitter":15087},{"chalk":108034,"salt":4321755,"bitter":7687}],"from_sea":{"water":4570575712,"dissolved":{"chalk":18282104,"salt":137117077,"bitter":27423248}},"to_sea":{"water":114436075,"dissolved":{"chalk":682872,"salt":27028296,"bitter":15209124}},"shipped":{"chalk":2392787,"salt":31374768,"bitter":866217},"rained":0,"evaporated":3579729774},"walls":{"barriers":["wall","wall","wall","nothing","wall","nothing","wall","nothing","wall","nothing","wall","nothing","wall","nothing","wall","wall","wall","nothing","wall","nothing","wall","nothing","wall","nothing","wall","shut_gate","wall","nothing","wall","nothing","wall","nothing","wall","wall","wall","nothing","wall","nothing","wall","nothing","nothing","wall","nothing","shut_gate","nothing","nothing","nothing","nothing","nothing","nothing","nothing","nothing","nothing","nothing","nothing","nothing","nothing","wall","nothing","nothing","nothing","nothing","nothing","nothing","nothing","nothing","nothing","wall","nothing","nothing","nothing","nothing","nothing","nothing","nothing","wall","nothing","nothing","nothing","nothing","nothing","nothing","nothing","shut_gate","nothing","wall","nothing","nothing","nothing","nothing","nothing","nothing","nothing","nothing","nothing","nothing","nothing","nothing","nothing","shut_gate","nothing","nothing","nothing","nothing","nothing","nothing","nothing","nothing","nothing","wall","nothing","nothing","nothing","nothing","nothing","nothing","nothing","shut_gate","nothing","nothing","nothing","nothing","nothing","nothing","nothing","wall","wall","wall","wall","nothing","wall","nothing","wall","nothing","wall","nothing","wall","nothing","wall","nothing","wall","nothing","wall","shut_gate","wall","nothing","wall","nothing","wall","nothing","wall","nothing","wall","wall","wall","nothing","wall","nothing","wall","nothing","wall","wall","wall","nothing","wall","nothing","nothing","wall","nothing","shut_gate","nothing","nothing","nothing","nothing","nothing","nothing","nothing","nothing","nothing","nothing","nothing","nothing","nothing","nothing","nothing","wall","nothing","nothing","nothing","nothing","nothing","nothing","nothing","nothing","nothing","wall","nothing","nothing","nothing","nothing","nothing","nothing","nothing","shut_gate","nothing","nothing","nothing","nothing","nothing","shut_gate","nothing","wall","nothing","nothing","nothing","nothing","nothing","nothing","nothing","nothing","nothing","nothing","nothing","nothing","nothing","nothing","nothing","wall","nothing","nothing","nothing","nothing","nothing","nothing","nothing","nothing","nothing","shut_gate","nothing","nothing","nothing","nothing","nothing","nothing","nothing","wall","nothing","nothing","nothing","nothing","nothing","wall","wall","shut_gate","wall","nothing","wall","nothing","wall","nothing","wall","nothing","wall","nothing","wall","wall","wall","nothing","wall","nothing","wall","nothing","wall","nothing","wall","shut_gate","wall","nothing","wall","nothing","wall","nothing","wall","wall","wall","nothing","wall","nothing","wall","nothing","wall","nothing","nothing","shut_gate","nothing","wall","nothing","nothing","nothing","nothing","nothing","nothing","nothing","nothing","nothing","nothing","nothing",{"open_gate":0},"nothing","nothing","nothing","nothing","nothing","nothing","nothing","nothing","nothing","wall","nothing","nothing","nothing","nothing","nothing","nothing","nothing","shut_gate","nothing","nothing","nothing","nothing","nothing","nothing","nothing","nothing","nothing","wall","wall","wall","wall","nothing","wall","nothing","wall","nothing","wall","nothing","wall","nothing","wall","nothing","wall","wall","wall","nothing","wall","nothing","wall","nothing","wall","nothing","wall","nothing","wall","nothing","wall","nothing","wall","nothing","wall","nothing","wall","nothing","wall","nothing","wall","nothing","nothing","wall","nothing","shut_gate","nothing","nothing","nothing","nothing","nothing","nothing","nothing","nothing","nothing","nothing","nothing","nothing","nothing","wall","nothing","nothing","nothing","nothing","nothing","nothing","nothing","nothing","nothing","nothing","nothing","nothing","nothing","nothing","nothing","nothing","nothing","nothing","nothing","nothing","nothing","nothing","nothing","nothing","nothing","shut_gate","nothing","wall","nothing","nothing","nothing","nothing","nothing","nothing","nothing","nothing","nothing","nothing","nothing","nothing","nothing","wall","nothing","nothing","nothing","nothing","nothing","nothing","nothing","nothing","nothing","nothing","nothing","nothing","nothing","nothing","nothing","nothing","nothing","nothing","nothing","nothing","nothing","nothing","nothing","nothing","nothing","wall","wall","nothing","wall","nothing","shut_gate","nothing","wall","nothing","wall","nothing","wall","nothing","wall","nothing","wall","nothing","wall","nothing","wall","nothing","wall","nothing","wall","nothing","wall","nothing","wall","nothing","wall","nothing","wall","nothing","wall","nothing","wall","nothing","wall","nothing","wall","nothing","nothing","nothing"]},"currents":{"by_edge":[0,0,0,-225,0,-140,0,53,0,93,0,-52,0,-110,0,0,0,0,0,0,0,0,0,0,0,0,0,0,0,0,0,0,0,0,0,0,0,0,0,0,0,0,66,0,160,-130,209,-93,99,-55,-79,-89,-43,-20,-65,-132,0,0,0,0,0,0,0,0,0,0,0,0,0,0,0,0,0,0,0,0,0,0,0,0,0,0,0,0,-65,0,-160,-226,-209,-142,-99,52,79,92,43,-54,64,-112,0,0,0,0,0,0,0,0,0,0,0,0,0,0,0,0,0,0,0,0,0,0,0,0,0,0,0,0,0,0,0,0,0,0,0,0,0,0,0,0,0,0,0,0,0,0,0,0,0,0,0,0,0,0,0,0,0,0,0,0,0,0,0,0,0,0,0,0,0,0,0,0,0,0,0,0,0,0,0,0,0,0,0,0,0,0,0,0,0,0,0,0,0,0,0,0,0,0,0,0,0,0,0,0,0,0,0,0,0,0,0,0,0,0,0,0,0,0,0,0,0,0,0,0,0,0,0,0,0,0,0,0,0,0,0,0,0,0,0,0,0,0,0,0,0,0,0,0,0,0,0,0,0,0,0,0,0,63560,0,106196,0,179138,0,177896,0,152535,0,0,0,184229,0,117463,0,101230,0,104124,0,0,0,0,0,0,0,0,0,0,0,0,0,0,0,0,0,0,0,0,-15744,0,9807,89111,28528,124914,8353,158963,44346,213893,242409,350595,-233858,644362,-94415,323674,-35869,176008,15159,152261,31156,120122,0,0,0,0,0,0,0,0,0,0,0,0,0,0,0,0,0,0,0,0,0,0,0,0,0,0,0,0,0,0,0,0,0,0,0,0,0,0,0,0,0,0,0,0,0,0,0,0,0,0,0,0,0,0,0,0,0,0,0,0,0,0,0,0,0,0,0,0,0,0,0,0,0,0,0,0,0,0,0,0,0,0,0,0,0,0,0,0,0,0,0,0,0,0,0,0,0,0,0,0,0,0,0,0,0,0,0,0,0,0,0,0,0,0,0,0,0,0,0,0,0,0,0,0,0,0,0,0,0,0,0,0,0,0,0,0,0,0,0,0,0,0,0,0,0,0,0,0,0,0,0,0,0,0,0,0,0,0,0,0,0,0,0,0,0,0,0,0,0,0,0,0,0,0,0,0,0,0,0,0,0,0,0,0,0,0,0,0]},"ticks":5200,"seed":1},"yard":{"coins":2307,"by_age":[0,5,6,7,8,1,2,9,3,4]},"crew":{"is_working":true,"rakings":[]},"boat":{"clock":51.998024,"cargo":[{"heap":{"chalk":137533,"salt":4472470,"bitter":6486},"from":0,"loaded":16.04857},{"heap":{"chalk":55792,"salt":2231518,"bitter":9663},"from":5,"loaded":18.09854},{"heap":{"chalk":788768,"salt":4242913,"bitter":38046},"from":6,"loaded":20.148508},{"heap":{"chalk":95000,"salt":3800305,"bitter":10237},"from":7,"loaded":22.198477}]},"unspent":0},"pace":"paused"}