{"id":"old","place":"/grinders/GRINDER_ID/clean-down#clean-down","path":"/grinders/GRINDER_ID/clean-down","key":"GRINDER_ID[[[\"seen\",\"grinder_id\"],\"{\\\"kind\\\":\\\"text\\\",\\\"isOptional\\\":false,\\\"names\\\":[],\\\"parts\\\":[],\\\"rowKey\\\":null,\\\"hasPassword\\\":false}\",[0,\"\",\"\",null,false,[]],[0,\"GRINDER_ID\",\"GRINDER_ID\",null,false,[]]]]","presets":[[["seen","grinder_id"],"{\"kind\":\"text\",\"isOptional\":false,\"names\":[],\"parts\":[],\"rowKey\":null,\"hasPassword\":false}",[0,"","",null,false,[]],[0,"GRINDER_ID","GRINDER_ID",null,false,[]]]],"changes":[[["done"],"{\"kind\":\"list\",\"isOptional\":false,\"names\":[],\"parts\":[{\"kind\":\"parsed\",\"isOptional\":false,\"names\":[],\"parts\":[],\"rowKey\":null,\"hasPassword\":false}],\"rowKey\":null,\"hasPassword\":false}",[0,"","",null,false,[]],[0,"","",null,false,[[0,"strip","strip",null,false,[]],[0,"wash","wash",null,false,[]],[0,"sanitise","sanitise",null,false,[]],[0,"inspect","inspect",null,false,[]]]]]],"fields":{"done":[{"label":"Tick each step once it's done","text":"Strip"},{"label":"Tick each step once it's done","text":"Wash"},{"label":"Tick each step once it's done","text":"Sanitise"},{"label":"Tick each step once it's done","text":"Inspect"}]},"changedAt":1803891600000}
