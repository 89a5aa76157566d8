{"build":{"legs":80,"chest":80,"weight":20,"neck":75,"snout":80,"tail":80,"ears":"rose"},
"coat":{"color":"#d9a566","pattern":"brindle","marking_color":"#4a3428","muzzle":"dark","has_bib":true,"has_white_paws":true,"has_white_tail_tip":true,"has_blaze":false,"collar":"#d9483b"},
"poses":{"adjusted":[],"chosen":["flat_out","roach","bagel","chin_on_paws","big_stretch","shrimp"]},
"toss":{"number":1,"dogs":15,"dog_size":30,"spacing":1,"bones":12,"socks":10,"balls":20,"filler_size":90,"breaks_stripes":true},
"colorway":{"ground":"#22575c","bones":"#fbf5e9","socks":"#ee8069","balls":"#cfdb5a"},
"printing":{"tile_inches":18,"yards":3,"bolt":"upholstery"},
"arrangement":{"build":{"legs":80,"chest":80,"weight":20,"neck":75,"snout":80,"tail":80,"ears":"rose"},
"poses":[
{"nap":"flat_out","angles":[12,-12,40,-50,90,12,-48,50,0,-58,45,-22,50,-50,-38,52,-50]},
{"nap":"roach","angles":[-30,-30,10,10,-90,-5,-75,105,5,-10,55,-55,90,-70,5,65,-50]},
{"nap":"bagel","angles":[112,100,50,-62,-105,35,-35,30,25,-40,20,-8,62,-100,-15,65,-100]},
{"nap":"chin_on_paws","angles":[12,14,-2,-55,130,12,-104,0,-8,-82,0,-42,112,-125,-58,112,-125]},
{"nap":"big_stretch","angles":[-25,-25,22,-5,-60,-55,-15,35,-38,-22,35,32,30,-15,16,35,-15]},
{"nap":"shrimp","angles":[62,22,55,-58,-60,22,-80,100,0,-75,80,-25,72,-75,-8,65,-70]}],
"toss":{"number":1,"dogs":15,"dog_size":30,"spacing":1,"bones":12,"socks":10,"balls":20,"filler_size":90,"breaks_stripes":true},
"dogs":[
{"nap":"flat_out","turn":{"degrees":181,"is_mirrored":true},"middle":{"x":208,"y":82}},
{"nap":"roach","turn":{"degrees":299,"is_mirrored":true},"middle":{"x":38,"y":103}},
{"nap":"bagel","turn":{"degrees":279,"is_mirrored":false},"middle":{"x":245,"y":10}},
{"nap":"chin_on_paws","turn":{"degrees":231,"is_mirrored":false},"middle":{"x":114,"y":36}},
{"nap":"big_stretch","turn":{"degrees":345,"is_mirrored":true},"middle":{"x":26,"y":48}},
{"nap":"shrimp","turn":{"degrees":298,"is_mirrored":true},"middle":{"x":208,"y":138}},
{"nap":"flat_out","turn":{"degrees":139,"is_mirrored":false},"middle":{"x":55,"y":233}},
{"nap":"roach","turn":{"degrees":259,"is_mirrored":false},"middle":{"x":252,"y":207}},
{"nap":"bagel","turn":{"degrees":146,"is_mirrored":true},"middle":{"x":150,"y":102}},
{"nap":"chin_on_paws","turn":{"degrees":321,"is_mirrored":true},"middle":{"x":180,"y":202}},
{"nap":"big_stretch","turn":{"degrees":3,"is_mirrored":true},"middle":{"x":70,"y":182}},
{"nap":"shrimp","turn":{"degrees":237,"is_mirrored":true},"middle":{"x":144,"y":159}},
{"nap":"flat_out","turn":{"degrees":258,"is_mirrored":true},"middle":{"x":94,"y":105}},
{"nap":"roach","turn":{"degrees":20,"is_mirrored":false},"middle":{"x":163,"y":17}},
{"nap":"bagel","turn":{"degrees":141,"is_mirrored":true},"middle":{"x":112,"y":233}}],
"pins":[1,6,10]}}
