{"ghosts":[{"cart_count":4,"presses":[
{"tick":0,"command":"gear_up"},
{"tick":0,"command":"right"},
{"tick":0,"command":"right"},
{"tick":0,"command":"right"},
{"tick":8,"command":"gear_down"},
{"tick":8,"command":"gear_down"},
{"tick":8,"command":"left"},
{"tick":8,"command":"left"},
{"tick":8,"command":"left"},
{"tick":16,"command":"left"},
{"tick":16,"command":"left"},
{"tick":16,"command":"left"},
{"tick":32,"command":"right"},
{"tick":32,"command":"right"},
{"tick":40,"command":"right"},
{"tick":40,"command":"right"},
{"tick":56,"command":"right"},
{"tick":64,"command":"right"},
{"tick":72,"command":"left"},
{"tick":80,"command":"right"},
{"tick":96,"command":"left"},
{"tick":104,"command":"right"},
{"tick":112,"command":"left"},
{"tick":128,"command":"left"},
{"tick":152,"command":"gear_up"},
{"tick":160,"command":"gear_up"},
{"tick":160,"command":"right"},
{"tick":160,"command":"right"},
{"tick":160,"command":"right"},
{"tick":168,"command":"right"},
{"tick":176,"command":"left"},
{"tick":184,"command":"left"},
{"tick":184,"command":"left"},
{"tick":200,"command":"left"},
{"tick":224,"command":"left"},
{"tick":248,"command":"right"},
{"tick":256,"command":"left"},
{"tick":256,"command":"left"},
{"tick":256,"command":"left"},
{"tick":264,"command":"left"},
{"tick":280,"command":"right"},
{"tick":288,"command":"right"},
{"tick":312,"command":"left"},
{"tick":312,"command":"left"},
{"tick":312,"command":"left"},
{"tick":320,"command":"left"},
{"tick":328,"command":"right"},
{"tick":336,"command":"right"},
{"tick":352,"command":"right"},
{"tick":368,"command":"left"},
{"tick":368,"command":"left"},
{"tick":368,"command":"left"},
{"tick":392,"command":"right"},
{"tick":408,"command":"right"},
{"tick":416,"command":"left"},
{"tick":416,"command":"left"},
{"tick":432,"command":"right"},
{"tick":448,"command":"right"},
{"tick":456,"command":"right"},
{"tick":464,"command":"right"},
{"tick":480,"command":"right"},
{"tick":496,"command":"right"},
{"tick":504,"command":"left"},
{"tick":520,"command":"right"},
{"tick":528,"command":"left"},
{"tick":552,"command":"right"},
{"tick":560,"command":"left"},
{"tick":592,"command":"gear_down"},
{"tick":592,"command":"gear_down"},
{"tick":592,"command":"left"},
{"tick":608,"command":"right"},
{"tick":640,"command":"right"},
{"tick":648,"command":"left"},
{"tick":656,"command":"right"},
{"tick":664,"command":"left"},
{"tick":680,"command":"right"},
{"tick":688,"command":"left"},
{"tick":752,"command":"left"},
{"tick":760,"command":"right"},
{"tick":768,"command":"left"},
{"tick":776,"command":"right"},
{"tick":824,"command":"gear_up"},
{"tick":832,"command":"gear_up"},
{"tick":832,"command":"left"},
{"tick":832,"command":"left"},
{"tick":832,"command":"left"},
{"tick":840,"command":"left"},
{"tick":840,"command":"left"},
{"tick":880,"command":"right"},
{"tick":888,"command":"right"},
{"tick":896,"command":"right"},
{"tick":912,"command":"right"},
{"tick":920,"command":"right"},
{"tick":920,"command":"right"},
{"tick":920,"command":"right"},
{"tick":928,"command":"right"},
{"tick":928,"command":"right"},
{"tick":928,"command":"right"},
{"tick":1040,"command":"left"},
{"tick":1048,"command":"left"},
{"tick":1056,"command":"left"},
{"tick":1064,"command":"left"},
{"tick":1072,"command":"left"},
{"tick":1080,"command":"left"},
{"tick":1120,"command":"gear_down"},
{"tick":1120,"command":"gear_down"},
{"tick":1128,"command":"left"},
{"tick":1152,"command":"right"},
{"tick":1168,"command":"right"},
{"tick":1168,"command":"right"},
{"tick":1184,"command":"right"},
{"tick":1240,"command":"left"},
{"tick":1248,"command":"gear_up"},
{"tick":1256,"command":"gear_up"},
{"tick":1256,"command":"left"},
{"tick":1256,"command":"left"},
{"tick":1256,"command":"left"},
{"tick":1264,"command":"left"},
{"tick":1264,"command":"left"},
{"tick":1264,"command":"left"},
{"tick":1320,"command":"right"},
{"tick":1320,"command":"right"},
{"tick":1320,"command":"right"},
{"tick":1328,"command":"right"},
{"tick":1328,"command":"right"},
{"tick":1328,"command":"right"},
{"tick":1336,"command":"right"},
{"tick":1336,"command":"right"},
{"tick":1336,"command":"right"},
{"tick":1344,"command":"right"},
{"tick":1376,"command":"gear_up"},
{"tick":1384,"command":"gear_up"},
{"tick":1392,"command":"gear_up"},
{"tick":1400,"command":"gear_up"},
{"tick":1408,"command":"gear_up"},
{"tick":1464,"command":"gear_down"},
{"tick":1464,"command":"left"},
{"tick":1464,"command":"left"},
{"tick":1464,"command":"left"},
{"tick":1472,"command":"left"},
{"tick":1472,"command":"left"},
{"tick":1496,"command":"gear_up"},
{"tick":1496,"command":"gear_up"},
{"tick":1496,"command":"right"},
{"tick":1496,"command":"right"},
{"tick":1496,"command":"right"},
{"tick":1504,"command":"right"},
{"tick":1504,"command":"right"},
{"tick":1536,"command":"left"},
{"tick":1544,"command":"left"},
{"tick":1552,"command":"left"},
{"tick":1560,"command":"left"},
{"tick":1576,"command":"left"},
{"tick":1584,"command":"right"},
{"tick":1592,"command":"left"},
{"tick":1648,"command":"right"},
{"tick":1648,"command":"right"},
{"tick":1648,"command":"right"},
{"tick":1656,"command":"right"},
{"tick":1656,"command":"right"},
{"tick":1696,"command":"left"},
{"tick":1696,"command":"left"},
{"tick":1704,"command":"left"},
{"tick":1712,"command":"left"},
{"tick":1720,"command":"left"},
{"tick":1728,"command":"gear_down"},
{"tick":1728,"command":"gear_down"},
{"tick":1728,"command":"right"},
{"tick":1728,"command":"right"},
{"tick":1728,"command":"right"},
{"tick":1752,"command":"right"},
{"tick":1760,"command":"left"},
{"tick":1776,"command":"left"},
{"tick":1792,"command":"left"},
{"tick":1800,"command":"left"},
{"tick":1808,"command":"left"},
{"tick":1824,"command":"left"},
{"tick":1848,"command":"right"},
{"tick":1872,"command":"right"},
{"tick":1888,"command":"gear_up"}
]}]}
