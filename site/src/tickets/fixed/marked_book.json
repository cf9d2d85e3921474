{"tickets":[{"number":1,"issued_on":"2027-03-01","plan":{"marked_order":{"name":"Biella blazer stripe","width":150.00,"length":120.0,"width_shrinkage":8.0,"length_shrinkage":10.0,"ends_per_cm":16.0,"picks_per_cm":15.0,"colors":{"yarns":[{"name":"Blu notte","color":"#222f50","count":14.0},{"name":"Ecru","color":"#eee4cf","count":14.0},{"name":"Robbia","color":"#a3322f","count":14.0},{"name":"Ocra","color":"#d9a23a","count":14.0}],"stripes":[{"id":0,"yarn":0,"ends":36},{"id":1,"yarn":1,"ends":4},{"id":2,"yarn":0,"ends":6},{"id":3,"yarn":2,"ends":18},{"id":4,"yarn":3,"ends":4},{"id":5,"yarn":1,"ends":8}],"selvedge":1,"weft":0,"is_symmetrical":true,"borders":{"yarn":0,"least":0},"mark":{"yarn":2,"ends":3}},"weave":"herringbone","threading":[0,1,2,3,0,1,2,3,1,0,3,2,1,0,3,2],"selvedge_ends":12},"loom":{"name":"Rapier loom","reed_width":190.00,"heddles":[900,900,900,900,700,700,700,700,300,300,300,300],"beam_kg":120.0,"waste":2.50}}},{"number":2,"issued_on":"2027-03-01","plan":{"marked_order":{"name":"Chalk stripe flannel","width":152.00,"length":240.0,"width_shrinkage":12.0,"length_shrinkage":12.0,"ends_per_cm":20.0,"picks_per_cm":19.0,"colors":{"yarns":[{"name":"Antracite","color":"#3b3c41","count":20.0},{"name":"Perla","color":"#b5b3ae","count":20.0},{"name":"Celeste","color":"#93b4cc","count":20.0}],"stripes":[{"id":0,"yarn":0,"ends":34},{"id":1,"yarn":1,"ends":2},{"id":2,"yarn":0,"ends":34},{"id":3,"yarn":2,"ends":2}],"selvedge":2,"weft":0,"is_symmetrical":false,"mark":{"yarn":0,"ends":3}},"weave":"twill","threading":[0,1,2,3],"selvedge_ends":16},"loom":{"name":"Rapier loom","reed_width":190.00,"heddles":[900,900,900,900,700,700,700,700,300,300,300,300],"beam_kg":120.0,"waste":2.50}}},{"number":3,"issued_on":"2027-03-01","plan":{"marked_order":{"name":"Chianti scarf","width":45.00,"length":20.0,"width_shrinkage":10.0,"length_shrinkage":10.0,"ends_per_cm":10.0,"picks_per_cm":10.0,"colors":{"yarns":[{"name":"Barolo","color":"#642437","count":8.0},{"name":"Rosa antico","color":"#d3a09a","count":8.0},{"name":"Cammello","color":"#c29a68","count":8.0},{"name":"Salvia","color":"#9aab8b","count":8.0},{"name":"Ecru","color":"#eee4cf","count":8.0}],"stripes":[{"id":0,"yarn":0,"ends":24},{"id":1,"yarn":4,"ends":3},{"id":2,"yarn":1,"ends":15},{"id":3,"yarn":2,"ends":9},{"id":4,"yarn":4,"ends":3},{"id":5,"yarn":3,"ends":18}],"selvedge":0,"weft":0,"is_symmetrical":false,"mark":{"yarn":1,"ends":6}},"weave":"chevron","threading":[0,1,2,3,0,1,2,1,0,3,2,1],"selvedge_ends":4},"loom":{"name":"Sample loom","reed_width":60.00,"heddles":[250,250,250,250,250,250,250,250,250,250,250,250,250,250,250,250],"beam_kg":12.0,"waste":0.80}}}],"last_number":3,"set_aside":[],"has_warned":false}