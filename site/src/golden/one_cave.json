{"chapter":"one_cave","aquarium":{"tank":{"crayfish":[{"name":"Goliath","morph":"olive","body":{"size":5,"left_claw":3,"right_claw":3,"fullness":0,"belly":0,"stored":0,"soft_ticks":0},"first_size":4,"spot":{"x":870,"y":125},"busy_ticks":0},{"name":"Clementine","morph":"amber","body":{"size":5,"left_claw":3,"right_claw":3,"fullness":0,"belly":270,"stored":0,"soft_ticks":0},"first_size":3,"spot":{"x":835,"y":112},"busy_ticks":0},{"name":"Button","morph":"blue","body":{"size":3,"left_claw":1,"right_claw":0,"fullness":1200,"belly":200,"stored":40,"soft_ticks":0},"first_size":1,"spot":{"x":393,"y":165},"home":0,"busy_ticks":0}],"caves":[{"den":"log","x":600}],"shells":[{"owner":0,"size":4,"left_claw":3,"right_claw":3,"spot":{"x":705,"y":55},"fate":"eaten","shed_at":267,"since":520},{"owner":1,"size":3,"left_claw":3,"right_claw":3,"spot":{"x":705,"y":55},"fate":"eaten","shed_at":494,"since":753},{"owner":2,"size":1,"left_claw":3,"right_claw":3,"spot":{"x":506,"y":173},"fate":"eaten","shed_at":500,"since":785},{"owner":1,"size":4,"left_claw":3,"right_claw":3,"spot":{"x":495,"y":55},"fate":"eaten","shed_at":1094,"since":1361},{"owner":2,"size":2,"left_claw":0,"right_claw":3,"spot":{"x":628,"y":200},"fate":"eaten","shed_at":1100,"since":1394}],"water":150,"supplied":320,"ticks":1500},"cuttlebones":1,"pellets":[{"spot":{"x":300,"y":100},"age":0}]},"diary":[{"day":1,"event":{"molted":[0,5,"roomy"]}},{"day":1,"event":{"took_the_top":1}},{"day":2,"event":{"grew_up":0}},{"day":2,"event":{"took_the_top":0}},{"day":2,"event":{"molted":[1,4,"roomy"]}},{"day":2,"event":{"molted":[2,2,"open"]}},{"day":2,"event":{"shell_eaten":[0,0]}},{"day":2,"event":{"pinched":[2,0]}},{"day":3,"event":{"hardened":1}},{"day":3,"event":{"hardened":2}},{"day":3,"event":{"shell_eaten":[1,2]}},{"day":3,"event":{"shell_eaten":[2,0]}},{"day":4,"event":{"molted":[1,5,"roomy"]}},{"day":4,"event":{"molted":[2,3,"open"]}},{"day":4,"event":{"regrew":[2,2]}},{"day":4,"event":{"pinched":[2,0]}},{"day":5,"event":{"grew_up":1}},{"day":5,"event":{"hardened":2}},{"day":5,"event":{"shell_eaten":[3,2]}},{"day":5,"event":{"shell_eaten":[4,1]}}]}
