{"id":"old","place":"/grinders/GRINDER_ID/run#run","path":"/grinders/GRINDER_ID/run","key":"GRINDER_ID[[[\"seen\",\"grinder_id\"],\"{\\\"kind\\\":\\\"text\\\",\\\"isOptional\\\":false,\\\"names\\\":[],\\\"parts\\\":[],\\\"rowKey\\\":null,\\\"hasPassword\\\":false}\",[0,\"\",\"\",null,false,[]],[0,\"GRINDER_ID\",\"GRINDER_ID\",null,false,[]]],[[\"run\",\"meats\"],\"{\\\"kind\\\":\\\"list\\\",\\\"isOptional\\\":false,\\\"names\\\":[],\\\"parts\\\":[{\\\"kind\\\":\\\"record\\\",\\\"isOptional\\\":false,\\\"names\\\":[\\\"lot_id\\\",\\\"weight\\\"],\\\"parts\\\":[{\\\"kind\\\":\\\"text\\\",\\\"isOptional\\\":false,\\\"names\\\":[],\\\"parts\\\":[],\\\"rowKey\\\":null,\\\"hasPassword\\\":false},{\\\"kind\\\":\\\"number\\\",\\\"isOptional\\\":false,\\\"names\\\":[],\\\"parts\\\":[],\\\"rowKey\\\":null,\\\"hasPassword\\\":false}],\\\"rowKey\\\":null,\\\"hasPassword\\\":false}],\\\"rowKey\\\":null,\\\"hasPassword\\\":false}\",[0,\"\",\"\",null,false,[]],[0,\"\",\"\",null,false,[[0,\"\",\"\",null,false,[[0,\"\",\"\",null,false,[]],[0,\"\",\"\",null,false,[]]]]]]]]","presets":[[["seen","grinder_id"],"{\"kind\":\"text\",\"isOptional\":false,\"names\":[],\"parts\":[],\"rowKey\":null,\"hasPassword\":false}",[0,"","",null,false,[]],[0,"GRINDER_ID","GRINDER_ID",null,false,[]]],[["run","meats"],"{\"kind\":\"list\",\"isOptional\":false,\"names\":[],\"parts\":[{\"kind\":\"record\",\"isOptional\":false,\"names\":[\"lot_id\",\"weight\"],\"parts\":[{\"kind\":\"text\",\"isOptional\":false,\"names\":[],\"parts\":[],\"rowKey\":null,\"hasPassword\":false},{\"kind\":\"number\",\"isOptional\":false,\"names\":[],\"parts\":[],\"rowKey\":null,\"hasPassword\":false}],\"rowKey\":null,\"hasPassword\":false}],\"rowKey\":null,\"hasPassword\":false}",[0,"","",null,false,[]],[0,"","",null,false,[[0,"","",null,false,[[0,"","",null,false,[]],[0,"","",null,false,[]]]]]]]],"changes":[[["run","product"],"{\"kind\":\"text\",\"isOptional\":false,\"names\":[],\"parts\":[],\"rowKey\":null,\"hasPassword\":false}",[0,"","",null,false,[]],[0,"Mince","Mince",null,false,[]]],[["run","meats"],"{\"kind\":\"list\",\"isOptional\":false,\"names\":[],\"parts\":[{\"kind\":\"record\",\"isOptional\":false,\"names\":[\"lot_id\",\"weight\"],\"parts\":[{\"kind\":\"text\",\"isOptional\":false,\"names\":[],\"parts\":[],\"rowKey\":null,\"hasPassword\":false},{\"kind\":\"number\",\"isOptional\":false,\"names\":[],\"parts\":[],\"rowKey\":null,\"hasPassword\":false}],\"rowKey\":null,\"hasPassword\":false}],\"rowKey\":null,\"hasPassword\":false}",[0,"","",null,false,[[0,"","",null,false,[[0,"","",null,false,[]],[0,"","",null,false,[]]]]]],[0,"","",null,false,[[0,"","",null,false,[[0,"LOT_ID","LOT_ID",null,false,[]],[0,"5","5.00",null,false,[]]]]]]]],"fields":{"run.product":[{"label":"Product","text":"Mince"}],"run.meats.0.lot_id":[{"label":"Lot 1","text":"Beef, trim \u00b7 B1 \u00b7 Hill Farm"}],"run.meats.0.weight":[{"label":"Kilos of lot 1","text":"5"}]},"changedAt":1803891600000}
