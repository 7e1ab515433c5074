{"ghosts":[
{"cart_count":1,"presses":[{"tick":0,"command":"gear_up"},{"tick":0,"command":"right"},{"tick":0,"command":"right"},{"tick":0,"command":"right"},{"tick":20,"command":"left"},{"tick":20,"command":"left"},{"tick":30,"command":"left"},{"tick":40,"command":"left"},{"tick":50,"command":"gear_down"},{"tick":50,"command":"left"},{"tick":50,"command":"left"},{"tick":50,"command":"left"},{"tick":70,"command":"right"},{"tick":70,"command":"right"},{"tick":70,"command":"right"},{"tick":80,"command":"right"},{"tick":80,"command":"right"},{"tick":80,"command":"right"},{"tick":90,"command":"right"},{"tick":90,"command":"right"},{"tick":90,"command":"right"},{"tick":100,"command":"right"},{"tick":150,"command":"left"},{"tick":150,"command":"left"},{"tick":160,"command":"left"},{"tick":160,"command":"left"},{"tick":160,"command":"left"},{"tick":170,"command":"left"},{"tick":170,"command":"left"},{"tick":170,"command":"left"},{"tick":180,"command":"left"},{"tick":180,"command":"left"},{"tick":180,"command":"left"},{"tick":190,"command":"left"},{"tick":200,"command":"gear_down"},{"tick":210,"command":"gear_down"},{"tick":220,"command":"gear_down"},{"tick":230,"command":"right"},{"tick":240,"command":"right"},{"tick":240,"command":"right"},{"tick":250,"command":"right"},{"tick":260,"command":"right"},{"tick":270,"command":"right"},{"tick":280,"command":"gear_up"}],"result":[{"delivery_tick":283,"delivered":12,"spilled":0,"aboard":0}]},
{"cart_count":2,"presses":[{"tick":0,"command":"gear_up"},{"tick":0,"command":"right"},{"tick":0,"command":"right"},{"tick":0,"command":"right"},{"tick":10,"command":"gear_down"},{"tick":10,"command":"gear_down"},{"tick":10,"command":"left"},{"tick":10,"command":"left"},{"tick":10,"command":"left"},{"tick":20,"command":"left"},{"tick":20,"command":"left"},{"tick":20,"command":"left"},{"tick":40,"command":"right"},{"tick":40,"command":"right"},{"tick":40,"command":"right"},{"tick":50,"command":"right"},{"tick":50,"command":"right"},{"tick":50,"command":"right"},{"tick":60,"command":"right"},{"tick":60,"command":"right"},{"tick":60,"command":"right"},{"tick":70,"command":"left"},{"tick":90,"command":"left"},{"tick":100,"command":"left"},{"tick":100,"command":"left"},{"tick":110,"command":"left"},{"tick":120,"command":"left"},{"tick":130,"command":"left"},{"tick":130,"command":"left"},{"tick":150,"command":"left"},{"tick":160,"command":"gear_up"},{"tick":170,"command":"gear_up"},{"tick":170,"command":"left"},{"tick":170,"command":"left"},{"tick":220,"command":"right"},{"tick":220,"command":"right"},{"tick":220,"command":"right"},{"tick":230,"command":"right"},{"tick":230,"command":"right"},{"tick":230,"command":"right"},{"tick":240,"command":"right"},{"tick":240,"command":"right"},{"tick":240,"command":"right"},{"tick":250,"command":"right"},{"tick":330,"command":"gear_down"},{"tick":330,"command":"left"},{"tick":330,"command":"left"},{"tick":330,"command":"left"},{"tick":340,"command":"left"},{"tick":340,"command":"left"},{"tick":370,"command":"gear_up"},{"tick":370,"command":"gear_up"},{"tick":370,"command":"right"},{"tick":370,"command":"right"},{"tick":370,"command":"right"},{"tick":380,"command":"right"},{"tick":380,"command":"right"},{"tick":410,"command":"left"},{"tick":420,"command":"left"},{"tick":420,"command":"left"},{"tick":440,"command":"left"},{"tick":460,"command":"left"},{"tick":520,"command":"right"},{"tick":520,"command":"right"},{"tick":520,"command":"right"},{"tick":530,"command":"right"},{"tick":530,"command":"right"},{"tick":570,"command":"left"},{"tick":580,"command":"left"},{"tick":580,"command":"left"},{"tick":590,"command":"left"},{"tick":590,"command":"left"},{"tick":600,"command":"left"},{"tick":630,"command":"gear_down"},{"tick":630,"command":"left"},{"tick":630,"command":"left"},{"tick":630,"command":"left"},{"tick":640,"command":"left"},{"tick":650,"command":"gear_down"},{"tick":660,"command":"gear_down"},{"tick":670,"command":"right"},{"tick":670,"command":"right"},{"tick":670,"command":"right"},{"tick":680,"command":"right"},{"tick":680,"command":"right"},{"tick":680,"command":"right"},{"tick":690,"command":"right"},{"tick":690,"command":"right"},{"tick":690,"command":"right"},{"tick":700,"command":"right"},{"tick":700,"command":"right"},{"tick":760,"command":"left"},{"tick":770,"command":"left"},{"tick":770,"command":"left"},{"tick":770,"command":"left"},{"tick":780,"command":"left"},{"tick":780,"command":"left"},{"tick":780,"command":"left"},{"tick":790,"command":"left"},{"tick":790,"command":"left"},{"tick":790,"command":"left"},{"tick":800,"command":"left"},{"tick":810,"command":"right"},{"tick":830,"command":"left"},{"tick":830,"command":"left"},{"tick":890,"command":"right"},{"tick":890,"command":"right"},{"tick":890,"command":"right"},{"tick":900,"command":"gear_up"},{"tick":900,"command":"left"},{"tick":900,"command":"left"},{"tick":940,"command":"right"},{"tick":940,"command":"right"},{"tick":940,"command":"right"},{"tick":950,"command":"right"},{"tick":960,"command":"right"},{"tick":960,"command":"right"},{"tick":980,"command":"right"},{"tick":1000,"command":"left"},{"tick":1020,"command":"left"},{"tick":1030,"command":"gear_down"},{"tick":1030,"command":"right"},{"tick":1030,"command":"right"},{"tick":1030,"command":"right"},{"tick":1040,"command":"right"},{"tick":1050,"command":"left"},{"tick":1050,"command":"left"},{"tick":1060,"command":"left"},{"tick":1060,"command":"left"},{"tick":1060,"command":"left"},{"tick":1070,"command":"left"},{"tick":1080,"command":"left"},{"tick":1100,"command":"right"},{"tick":1120,"command":"right"},{"tick":1140,"command":"right"},{"tick":1150,"command":"right"},{"tick":1170,"command":"right"},{"tick":1180,"command":"left"},{"tick":1210,"command":"left"},{"tick":1230,"command":"gear_up"}],"result":[{"delivery_tick":1233,"delivered":9,"spilled":3,"aboard":0},{"delivery_tick":163,"delivered":12,"spilled":0,"aboard":0}]},
{"cart_count":3,"presses":[{"tick":0,"command":"gear_up"},{"tick":0,"command":"right"},{"tick":0,"command":"right"},{"tick":0,"command":"right"},{"tick":10,"command":"gear_down"},{"tick":10,"command":"gear_down"},{"tick":10,"command":"left"},{"tick":10,"command":"left"},{"tick":10,"command":"left"},{"tick":20,"command":"left"},{"tick":20,"command":"left"},{"tick":20,"command":"left"},{"tick":40,"command":"right"},{"tick":40,"command":"right"},{"tick":40,"command":"right"},{"tick":50,"command":"right"},{"tick":50,"command":"right"},{"tick":50,"command":"right"},{"tick":60,"command":"right"},{"tick":80,"command":"left"},{"tick":90,"command":"right"},{"tick":100,"command":"left"},{"tick":110,"command":"left"},{"tick":120,"command":"left"},{"tick":130,"command":"left"},{"tick":140,"command":"left"},{"tick":150,"command":"left"},{"tick":160,"command":"gear_up"},{"tick":170,"command":"gear_up"},{"tick":170,"command":"left"},{"tick":170,"command":"left"},{"tick":170,"command":"left"},{"tick":190,"command":"right"},{"tick":200,"command":"right"},{"tick":210,"command":"right"},{"tick":220,"command":"right"},{"tick":240,"command":"right"},{"tick":240,"command":"right"},{"tick":240,"command":"right"},{"tick":250,"command":"right"},{"tick":250,"command":"right"},{"tick":250,"command":"right"},{"tick":270,"command":"left"},{"tick":270,"command":"left"},{"tick":280,"command":"right"},{"tick":280,"command":"right"},{"tick":320,"command":"left"},{"tick":330,"command":"right"},{"tick":360,"command":"left"},{"tick":360,"command":"left"},{"tick":370,"command":"left"},{"tick":380,"command":"left"},{"tick":380,"command":"left"},{"tick":400,"command":"left"},{"tick":430,"command":"right"},{"tick":440,"command":"gear_down"},{"tick":440,"command":"right"},{"tick":450,"command":"left"},{"tick":450,"command":"left"},{"tick":460,"command":"left"},{"tick":480,"command":"right"},{"tick":490,"command":"right"},{"tick":500,"command":"right"},{"tick":510,"command":"right"},{"tick":550,"command":"left"},{"tick":560,"command":"gear_up"},{"tick":570,"command":"gear_up"},{"tick":570,"command":"left"},{"tick":570,"command":"left"},{"tick":570,"command":"left"},{"tick":580,"command":"left"},{"tick":580,"command":"left"},{"tick":580,"command":"left"},{"tick":600,"command":"gear_up"},{"tick":800,"command":"right"},{"tick":810,"command":"right"},{"tick":810,"command":"right"},{"tick":820,"command":"right"},{"tick":850,"command":"right"},{"tick":860,"command":"right"},{"tick":860,"command":"right"},{"tick":860,"command":"right"},{"tick":870,"command":"right"},{"tick":870,"command":"right"},{"tick":890,"command":"gear_down"},{"tick":890,"command":"left"},{"tick":890,"command":"left"},{"tick":890,"command":"left"},{"tick":900,"command":"left"},{"tick":900,"command":"left"},{"tick":930,"command":"gear_up"},{"tick":930,"command":"gear_up"},{"tick":930,"command":"right"},{"tick":930,"command":"right"},{"tick":930,"command":"right"},{"tick":940,"command":"right"},{"tick":940,"command":"right"},{"tick":1050,"command":"left"},{"tick":1060,"command":"left"},{"tick":1060,"command":"left"},{"tick":1060,"command":"left"},{"tick":1070,"command":"left"},{"tick":1080,"command":"left"},{"tick":1090,"command":"left"},{"tick":1120,"command":"gear_down"},{"tick":1120,"command":"left"},{"tick":1120,"command":"left"},{"tick":1120,"command":"left"},{"tick":1130,"command":"left"},{"tick":1140,"command":"gear_down"},{"tick":1150,"command":"right"},{"tick":1150,"command":"right"},{"tick":1160,"command":"right"},{"tick":1160,"command":"right"},{"tick":1160,"command":"right"},{"tick":1170,"command":"right"},{"tick":1170,"command":"right"},{"tick":1170,"command":"right"},{"tick":1180,"command":"right"},{"tick":1180,"command":"right"},{"tick":1190,"command":"right"},{"tick":1190,"command":"right"},{"tick":1240,"command":"left"},{"tick":1240,"command":"left"},{"tick":1250,"command":"left"},{"tick":1250,"command":"left"},{"tick":1250,"command":"left"},{"tick":1260,"command":"left"},{"tick":1260,"command":"left"},{"tick":1260,"command":"left"},{"tick":1270,"command":"left"},{"tick":1280,"command":"left"},{"tick":1280,"command":"left"},{"tick":1290,"command":"right"},{"tick":1300,"command":"left"},{"tick":1310,"command":"right"},{"tick":1310,"command":"right"},{"tick":1330,"command":"right"},{"tick":1330,"command":"right"},{"tick":1340,"command":"gear_up"}],"result":[{"delivery_tick":1343,"delivered":12,"spilled":0,"aboard":0},{"delivery_tick":563,"delivered":12,"spilled":0,"aboard":0},{"delivery_tick":163,"delivered":12,"spilled":0,"aboard":0}]},
{"cart_count":4,"presses":[{"tick":0,"command":"gear_up"},{"tick":0,"command":"right"},{"tick":0,"command":"right"},{"tick":0,"command":"right"},{"tick":10,"command":"gear_down"},{"tick":10,"command":"gear_down"},{"tick":10,"command":"left"},{"tick":10,"command":"left"},{"tick":10,"command":"left"},{"tick":20,"command":"left"},{"tick":20,"command":"left"},{"tick":20,"command":"left"},{"tick":30,"command":"right"},{"tick":40,"command":"right"},{"tick":40,"command":"right"},{"tick":40,"command":"right"},{"tick":60,"command":"right"},{"tick":70,"command":"right"},{"tick":80,"command":"left"},{"tick":90,"command":"right"},{"tick":110,"command":"left"},{"tick":140,"command":"left"},{"tick":150,"command":"left"},{"tick":160,"command":"gear_up"},{"tick":170,"command":"gear_up"},{"tick":170,"command":"right"},{"tick":170,"command":"right"},{"tick":170,"command":"right"},{"tick":180,"command":"right"},{"tick":180,"command":"right"},{"tick":190,"command":"left"},{"tick":190,"command":"left"},{"tick":200,"command":"left"},{"tick":210,"command":"left"},{"tick":240,"command":"left"},{"tick":270,"command":"left"},{"tick":270,"command":"left"},{"tick":270,"command":"left"},{"tick":290,"command":"right"},{"tick":300,"command":"right"},{"tick":310,"command":"right"},{"tick":320,"command":"left"},{"tick":330,"command":"left"},{"tick":330,"command":"left"},{"tick":330,"command":"left"},{"tick":340,"command":"left"},{"tick":360,"command":"right"},{"tick":360,"command":"right"},{"tick":370,"command":"right"},{"tick":380,"command":"left"},{"tick":380,"command":"left"},{"tick":380,"command":"left"},{"tick":410,"command":"right"},{"tick":410,"command":"right"},{"tick":420,"command":"right"},{"tick":430,"command":"left"},{"tick":430,"command":"left"},{"tick":430,"command":"left"},{"tick":450,"command":"right"},{"tick":460,"command":"right"},{"tick":470,"command":"right"},{"tick":480,"command":"right"},{"tick":490,"command":"right"},{"tick":510,"command":"right"},{"tick":520,"command":"left"},{"tick":530,"command":"right"},{"tick":540,"command":"left"},{"tick":610,"command":"gear_down"},{"tick":610,"command":"gear_down"},{"tick":610,"command":"left"},{"tick":630,"command":"right"},{"tick":650,"command":"right"},{"tick":660,"command":"left"},{"tick":670,"command":"right"},{"tick":680,"command":"left"},{"tick":780,"command":"left"},{"tick":790,"command":"right"},{"tick":830,"command":"left"},{"tick":840,"command":"right"},{"tick":850,"command":"gear_up"},{"tick":860,"command":"gear_up"},{"tick":860,"command":"left"},{"tick":860,"command":"left"},{"tick":860,"command":"left"},{"tick":870,"command":"left"},{"tick":870,"command":"left"},{"tick":910,"command":"right"},{"tick":920,"command":"right"},{"tick":930,"command":"right"},{"tick":950,"command":"right"},{"tick":950,"command":"right"},{"tick":950,"command":"right"},{"tick":960,"command":"right"},{"tick":960,"command":"right"},{"tick":960,"command":"right"},{"tick":970,"command":"right"},{"tick":1000,"command":"gear_down"},{"tick":1000,"command":"left"},{"tick":1000,"command":"left"},{"tick":1000,"command":"left"},{"tick":1010,"command":"left"},{"tick":1010,"command":"left"},{"tick":1040,"command":"gear_up"},{"tick":1040,"command":"gear_up"},{"tick":1040,"command":"right"},{"tick":1040,"command":"right"},{"tick":1040,"command":"right"},{"tick":1050,"command":"right"},{"tick":1050,"command":"right"},{"tick":1060,"command":"left"},{"tick":1070,"command":"right"},{"tick":1100,"command":"left"},{"tick":1110,"command":"left"},{"tick":1120,"command":"right"},{"tick":1120,"command":"right"},{"tick":1140,"command":"left"},{"tick":1150,"command":"left"},{"tick":1160,"command":"left"},{"tick":1170,"command":"left"},{"tick":1170,"command":"left"},{"tick":1190,"command":"left"},{"tick":1200,"command":"right"},{"tick":1210,"command":"left"},{"tick":1220,"command":"right"},{"tick":1230,"command":"gear_down"},{"tick":1230,"command":"right"},{"tick":1230,"command":"right"},{"tick":1240,"command":"left"},{"tick":1240,"command":"left"},{"tick":1240,"command":"left"},{"tick":1250,"command":"left"},{"tick":1270,"command":"right"},{"tick":1280,"command":"right"},{"tick":1290,"command":"right"},{"tick":1310,"command":"right"},{"tick":1340,"command":"left"},{"tick":1350,"command":"gear_up"},{"tick":1360,"command":"gear_up"},{"tick":1360,"command":"left"},{"tick":1360,"command":"left"},{"tick":1360,"command":"left"},{"tick":1370,"command":"left"},{"tick":1370,"command":"left"},{"tick":1370,"command":"left"},{"tick":1440,"command":"right"},{"tick":1440,"command":"right"},{"tick":1440,"command":"right"},{"tick":1450,"command":"left"},{"tick":1450,"command":"left"},{"tick":1450,"command":"left"},{"tick":1590,"command":"right"},{"tick":1590,"command":"right"},{"tick":1600,"command":"right"},{"tick":1610,"command":"right"},{"tick":1630,"command":"right"},{"tick":1650,"command":"right"},{"tick":1650,"command":"right"},{"tick":1650,"command":"right"},{"tick":1660,"command":"right"},{"tick":1660,"command":"right"},{"tick":1680,"command":"gear_down"},{"tick":1680,"command":"left"},{"tick":1680,"command":"left"},{"tick":1680,"command":"left"},{"tick":1690,"command":"left"},{"tick":1690,"command":"left"},{"tick":1720,"command":"gear_up"},{"tick":1720,"command":"gear_up"},{"tick":1720,"command":"right"},{"tick":1720,"command":"right"},{"tick":1720,"command":"right"},{"tick":1730,"command":"right"},{"tick":1730,"command":"right"},{"tick":1830,"command":"left"},{"tick":1840,"command":"left"},{"tick":1840,"command":"left"},{"tick":1850,"command":"left"},{"tick":1850,"command":"left"},{"tick":1860,"command":"left"},{"tick":1860,"command":"left"},{"tick":1890,"command":"right"},{"tick":1900,"command":"gear_down"},{"tick":1900,"command":"left"},{"tick":1900,"command":"left"},{"tick":1900,"command":"left"},{"tick":1910,"command":"left"},{"tick":1910,"command":"left"},{"tick":1920,"command":"right"},{"tick":1920,"command":"right"},{"tick":1920,"command":"right"},{"tick":1930,"command":"right"},{"tick":1930,"command":"right"},{"tick":1930,"command":"right"},{"tick":1940,"command":"right"},{"tick":1940,"command":"right"},{"tick":1940,"command":"right"},{"tick":1950,"command":"right"},{"tick":1950,"command":"right"},{"tick":1950,"command":"right"},{"tick":1990,"command":"left"},{"tick":1990,"command":"left"},{"tick":2000,"command":"left"},{"tick":2000,"command":"left"},{"tick":2010,"command":"left"},{"tick":2010,"command":"left"},{"tick":2010,"command":"left"},{"tick":2020,"command":"left"},{"tick":2020,"command":"left"},{"tick":2070,"command":"right"},{"tick":2090,"command":"right"},{"tick":2100,"command":"right"},{"tick":2110,"command":"gear_up"}],"result":[{"delivery_tick":2113,"delivered":12,"spilled":0,"aboard":0},{"delivery_tick":1353,"delivered":12,"spilled":0,"aboard":0},{"delivery_tick":853,"delivered":12,"spilled":0,"aboard":0},{"delivery_tick":163,"delivered":12,"spilled":0,"aboard":0}]}]}
