{"tickets":[{"number":1,"issued_on":"2027-03-01","plan":{"order":{"name":"Biella blazer stripe","width":150.00,"length":120.0,"width_shrinkage":8.0,"length_shrinkage":10.0,"ends_per_cm":16.0,"picks_per_cm":15.0,"colors":{"yarns":[{"name":"Blu notte","color":"#222f50","count":14.0},{"name":"Ecru","color":"#eee4cf","count":14.0},{"name":"Robbia","color":"#a3322f","count":14.0},{"name":"Ocra","color":"#d9a23a","count":14.0}],"stripes":[{"id":0,"yarn":0,"ends":36},{"id":1,"yarn":1,"ends":4},{"id":2,"yarn":0,"ends":6},{"id":3,"yarn":2,"ends":18},{"id":4,"yarn":3,"ends":4},{"id":5,"yarn":1,"ends":8}],"selvedge":1,"weft":0,"is_symmetrical":true},"weave":"herringbone","threading":[0,1,2,3,0,1,2,3,1,0,3,2,1,0,3,2],"selvedge_ends":12},"loom":{"name":"Rapier loom","reed_width":190.00,"heddles":[900,900,900,900,700,700,700,700,300,300,300,300],"beam_kg":120.0,"waste":2.50}}},{"number":2,"issued_on":"2027-03-01","plan":{"order":{"name":"Chalk stripe flannel","width":152.00,"length":240.0,"width_shrinkage":12.0,"length_shrinkage":12.0,"ends_per_cm":20.0,"picks_per_cm":19.0,"colors":{"yarns":[{"name":"Antracite","color":"#3b3c41","count":20.0},{"name":"Perla","color":"#b5b3ae","count":20.0},{"name":"Celeste","color":"#93b4cc","count":20.0}],"stripes":[{"id":0,"yarn":0,"ends":34},{"id":1,"yarn":1,"ends":2},{"id":2,"yarn":0,"ends":34},{"id":3,"yarn":2,"ends":2}],"selvedge":2,"weft":0,"is_symmetrical":false},"weave":"twill","threading":[0,1,2,3],"selvedge_ends":16},"loom":{"name":"Rapier loom","reed_width":190.00,"heddles":[900,900,900,900,700,700,700,700,300,300,300,300],"beam_kg":120.0,"waste":2.50}}},{"number":4,"issued_on":"2027-03-01","plan":{"order":{"name":"Casentino blanket","width":200.00,"length":80.0,"width_shrinkage":18.0,"length_shrinkage":15.0,"ends_per_cm":8.0,"picks_per_cm":8.0,"colors":{"yarns":[{"name":"Ecru","color":"#eee4cf","count":4.5},{"name":"Terracotta","color":"#c4673f","count":4.5},{"name":"Ocra","color":"#d9a23a","count":4.5},{"name":"Bosco","color":"#35604c","count":4.5}],"stripes":[{"id":0,"yarn":3,"ends":18},{"id":1,"yarn":0,"ends":6},{"id":2,"yarn":2,"ends":12},{"id":3,"yarn":0,"ends":66},{"id":4,"yarn":1,"ends":6},{"id":5,"yarn":0,"ends":6},{"id":6,"yarn":1,"ends":48}],"selvedge":3,"weft":0,"is_symmetrical":true},"weave":"diamond","threading":[0,1,2,3,2,1],"selvedge_ends":6},"loom":{"name":"Blanket loom","reed_width":260.00,"heddles":[800,800,800,800,400,400,200,200],"beam_kg":250.0,"waste":3.00}}},{"number":5,"issued_on":"2027-03-01","plan":{"order":{"name":"Chianti scarf","width":45.00,"length":20.0,"width_shrinkage":10.0,"length_shrinkage":10.0,"ends_per_cm":10.0,"picks_per_cm":10.0,"colors":{"yarns":[{"name":"Barolo","color":"#642437","count":8.0},{"name":"Rosa antico","color":"#d3a09a","count":8.0},{"name":"Cammello","color":"#c29a68","count":8.0},{"name":"Salvia","color":"#9aab8b","count":8.0},{"name":"Ecru","color":"#eee4cf","count":8.0}],"stripes":[{"id":0,"yarn":0,"ends":24},{"id":1,"yarn":4,"ends":3},{"id":2,"yarn":1,"ends":15},{"id":3,"yarn":2,"ends":9},{"id":4,"yarn":4,"ends":3},{"id":5,"yarn":3,"ends":18}],"selvedge":0,"weft":0,"is_symmetrical":false},"weave":"chevron","threading":[0,1,2,3,0,1,2,1,0,3,2,1],"selvedge_ends":4},"loom":{"name":"Sample loom","reed_width":60.00,"heddles":[250,250,250,250,250,250,250,250,250,250,250,250,250,250,250,250],"beam_kg":12.0,"waste":0.80}}},{"number":6,"issued_on":"2027-03-01","plan":{"order":{"name":"Ribbon","width":10.00,"length":90.0,"width_shrinkage":20.0,"length_shrinkage":10.0,"ends_per_cm":2.0,"picks_per_cm":3.0,"colors":{"yarns":[{"name":"Red","color":"#ff0000","count":10.0},{"name":"Blue","color":"#0000ff","count":7.0},{"name":"White","color":"#ffffff","count":20.0}],"stripes":[{"id":1,"yarn":0,"ends":3},{"id":2,"yarn":1,"ends":2}],"selvedge":2,"weft":1,"is_symmetrical":false},"weave":"twill","threading":[0,1,2,3],"selvedge_ends":3},"loom":{"name":"Snug","reed_width":12.50,"heddles":[5,5,5,4,4,2],"beam_kg":0.3,"waste":20.00}}},{"number":7,"issued_on":"2027-03-01","plan":{"order":{"name":"Rigato \"Città\" № 7","width":33.33,"length":7.7,"width_shrinkage":7.5,"length_shrinkage":13.3,"ends_per_cm":11.5,"picks_per_cm":9.5,"colors":{"yarns":[{"name":"","color":"#ff0000","count":10.0},{"name":"White","color":"#0000ff","count":7.0},{"name":"White","color":"#ffffff","count":20.0},{"name":"Spare","color":"#010203","count":0.5},{"name":"Weft only","color":"#5a3c1e","count":12.5}],"stripes":[{"id":1,"yarn":0,"ends":3},{"id":2,"yarn":1,"ends":2}],"selvedge":2,"weft":4,"is_symmetrical":false},"weave":"satin","threading":[0,2,4,1,6],"selvedge_ends":5},"loom":{"name":"Sample loom","reed_width":60.00,"heddles":[250,250,250,250,250,250,250,250,250,250,250,250,250,250,250,250],"beam_kg":12.0,"waste":0.80}}},{"number":8,"issued_on":"2027-03-01","plan":{"order":{"name":"","width":3.00,"length":0.1,"width_shrinkage":20.0,"length_shrinkage":40.0,"ends_per_cm":2.0,"picks_per_cm":3.0,"colors":{"yarns":[{"name":"Red","color":"#ff0000","count":10.0},{"name":"Blue","color":"#0000ff","count":7.0},{"name":"White","color":"#ffffff","count":20.0}],"stripes":[{"id":1,"yarn":0,"ends":3},{"id":2,"yarn":1,"ends":2}],"selvedge":2,"weft":1,"is_symmetrical":true},"weave":"prunelle","threading":[0,1,2],"selvedge_ends":1},"loom":{"name":"","reed_width":170.00,"heddles":[700,700,600,600,300,300],"beam_kg":60.0,"waste":0.00}}},{"number":9,"issued_on":"2027-03-01","plan":{"order":{"name":"Tape","width":8.00,"length":90.0,"width_shrinkage":20.0,"length_shrinkage":10.0,"ends_per_cm":2.0,"picks_per_cm":3.0,"colors":{"yarns":[{"name":"Red","color":"#ff0000","count":10.0},{"name":"Blue","color":"#0000ff","count":7.0},{"name":"White","color":"#ffffff","count":20.0}],"stripes":[{"id":1,"yarn":0,"ends":3},{"id":2,"yarn":1,"ends":2}],"selvedge":2,"weft":1,"is_symmetrical":false},"weave":"plain","threading":[0,1,2,3],"selvedge_ends":0},"loom":{"name":"Shuttle loom","reed_width":170.00,"heddles":[700,700,600,600,300,300],"beam_kg":60.0,"waste":1.50}}},{"number":10,"issued_on":"2027-03-01","plan":{"order":{"name":"Balanced blazer","width":150.42,"length":120.0,"width_shrinkage":8.0,"length_shrinkage":10.0,"ends_per_cm":16.0,"picks_per_cm":15.0,"colors":{"yarns":[{"name":"Blu notte","color":"#222f50","count":14.0},{"name":"Ecru","color":"#eee4cf","count":14.0},{"name":"Robbia","color":"#a3322f","count":14.0},{"name":"Ocra","color":"#d9a23a","count":14.0}],"stripes":[{"id":0,"yarn":0,"ends":36},{"id":1,"yarn":1,"ends":4},{"id":2,"yarn":0,"ends":6},{"id":3,"yarn":2,"ends":18},{"id":4,"yarn":3,"ends":4},{"id":5,"yarn":1,"ends":8}],"selvedge":1,"weft":0,"is_symmetrical":true},"weave":"wide_twill","threading":[0,1,2,3,4,5,6,7],"selvedge_ends":12},"loom":{"name":"Rapier loom","reed_width":190.00,"heddles":[900,900,900,900,700,700,700,700,300,300,300,300],"beam_kg":120.0,"waste":2.50}}},{"number":11,"issued_on":"2027-03-01","plan":{"order":{"name":"Hopsack scarf","width":45.00,"length":20.0,"width_shrinkage":0.0,"length_shrinkage":0.0,"ends_per_cm":10.0,"picks_per_cm":10.0,"colors":{"yarns":[{"name":"Barolo","color":"#642437","count":8.0},{"name":"Rosa antico","color":"#d3a09a","count":8.0},{"name":"Cammello","color":"#c29a68","count":8.0},{"name":"Salvia","color":"#9aab8b","count":8.0},{"name":"Ecru","color":"#eee4cf","count":8.0}],"stripes":[{"id":0,"yarn":0,"ends":24},{"id":1,"yarn":4,"ends":3},{"id":2,"yarn":1,"ends":15},{"id":3,"yarn":2,"ends":9},{"id":4,"yarn":4,"ends":3},{"id":5,"yarn":3,"ends":18}],"selvedge":0,"weft":0,"is_symmetrical":false},"weave":"hopsack","threading":[0,1,2,3],"selvedge_ends":4},"loom":{"name":"Sample loom","reed_width":60.00,"heddles":[250,250,250,250,250,250,250,250,250,250,250,250,250,250,250,250],"beam_kg":12.0,"waste":0.80}}}],"last_number":12}