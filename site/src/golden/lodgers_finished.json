{"chapter":"lodgers","aquarium":{"tank":{"crayfish":[{"name":"Pip","morph":"blue","body":{"size":5,"left_claw":3,"right_claw":3,"fullness":0,"belly":260,"stored":0,"soft_ticks":0},"first_size":3,"spot":{"x":557,"y":77},"busy_ticks":0},{"name":"Bruno","morph":"red","body":{"size":5,"left_claw":3,"right_claw":3,"fullness":0,"belly":0,"stored":0,"soft_ticks":0},"first_size":4,"spot":{"x":830,"y":186},"busy_ticks":0}],"caves":[{"den":"flowerpot","x":400},{"den":"flowerpot","x":800}],"shells":[{"owner":0,"size":3,"left_claw":3,"right_claw":3,"spot":{"x":295,"y":55},"fate":"eaten","shed_at":400,"since":677},{"owner":1,"size":4,"left_claw":3,"right_claw":3,"spot":{"x":695,"y":55},"fate":"displayed","shed_at":1100,"since":1150},{"owner":0,"size":4,"left_claw":3,"right_claw":3,"spot":{"x":505,"y":55},"fate":"eaten","shed_at":1259,"since":1522}],"water":40,"supplied":180,"ticks":1550},"cuttlebones":5,"pellets":[]},"diary":[{"day":2,"event":{"molted":[0,4,"roomy"]}},{"day":3,"event":{"hardened":0}},{"day":3,"event":{"took_the_top":0}},{"day":3,"event":{"shell_eaten":[0,0]}},{"day":4,"event":{"molted":[1,5,"roomy"]}},{"day":4,"event":{"shell_displayed":1}},{"day":5,"event":{"molted":[0,5,"roomy"]}},{"day":5,"event":{"grew_up":1}},{"day":5,"event":{"took_the_top":1}},{"day":5,"event":{"grew_up":0}},{"day":5,"event":{"took_the_top":0}},{"day":6,"event":{"shell_eaten":[2,0]}}],"finished_on":6}
