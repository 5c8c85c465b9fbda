{"id":"1144ac1e-f7f9-4af2-b00c-29be7cd9e3f2","place":"/budgets/new#budget","path":"/budgets/new","key":"1[[[\"categories\"],\"{\\\"kind\\\":\\\"list\\\",\\\"isOptional\\\":false,\\\"names\\\":[],\\\"parts\\\":[{\\\"kind\\\":\\\"record\\\",\\\"isOptional\\\":false,\\\"names\\\":[\\\"id\\\",\\\"name\\\",\\\"note\\\"],\\\"parts\\\":[{\\\"kind\\\":\\\"number\\\",\\\"isOptional\\\":false,\\\"names\\\":[],\\\"parts\\\":[],\\\"rowKey\\\":null,\\\"hasPassword\\\":false},{\\\"kind\\\":\\\"text\\\",\\\"isOptional\\\":false,\\\"names\\\":[],\\\"parts\\\":[],\\\"rowKey\\\":null,\\\"hasPassword\\\":false},{\\\"kind\\\":\\\"text\\\",\\\"isOptional\\\":false,\\\"names\\\":[],\\\"parts\\\":[],\\\"rowKey\\\":null,\\\"hasPassword\\\":false}],\\\"rowKey\\\":{\\\"typeName\\\":\\\"./share/proposal.Category\\\",\\\"positions\\\":[0]},\\\"hasPassword\\\":false}],\\\"rowKey\\\":null,\\\"hasPassword\\\":false}\",[0,\"\",\"\",null,false,[]],[0,\"\",\"\",null,false,[[0,\"\",\"\",null,false,[[0,\"11\",\"11\",null,false,[]],[0,\"Trips\",\"Trips\",null,false,[]],[0,\"\",\"\",null,false,[]]]],[0,\"\",\"\",null,false,[[0,\"12\",\"12\",null,false,[]],[0,\"Equipment\",\"Equipment\",null,false,[]],[0,\"\",\"\",null,false,[]]]],[0,\"\",\"\",null,false,[[0,\"13\",\"13\",null,false,[]],[0,\"Parties\",\"Parties\",null,false,[]],[0,\"\",\"\",null,false,[]]]]]]]]","presets":[[["categories"],"{\"kind\":\"list\",\"isOptional\":false,\"names\":[],\"parts\":[{\"kind\":\"record\",\"isOptional\":false,\"names\":[\"id\",\"name\",\"note\"],\"parts\":[{\"kind\":\"number\",\"isOptional\":false,\"names\":[],\"parts\":[],\"rowKey\":null,\"hasPassword\":false},{\"kind\":\"text\",\"isOptional\":false,\"names\":[],\"parts\":[],\"rowKey\":null,\"hasPassword\":false},{\"kind\":\"text\",\"isOptional\":false,\"names\":[],\"parts\":[],\"rowKey\":null,\"hasPassword\":false}],\"rowKey\":{\"typeName\":\"./share/proposal.Category\",\"positions\":[0]},\"hasPassword\":false}],\"rowKey\":null,\"hasPassword\":false}",[0,"","",null,false,[]],[0,"","",null,false,[[0,"","",null,false,[[0,"11","11",null,false,[]],[0,"Trips","Trips",null,false,[]],[0,"","",null,false,[]]]],[0,"","",null,false,[[0,"12","12",null,false,[]],[0,"Equipment","Equipment",null,false,[]],[0,"","",null,false,[]]]],[0,"","",null,false,[[0,"13","13",null,false,[]],[0,"Parties","Parties",null,false,[]],[0,"","",null,false,[]]]]]]]],"changes":[[["title"],"{\"kind\":\"text\",\"isOptional\":false,\"names\":[],\"parts\":[],\"rowKey\":null,\"hasPassword\":false}",[0,"","",null,false,[]],[0,"Spring","Spring",null,false,[]]],[["pot"],"{\"kind\":\"number\",\"isOptional\":false,\"names\":[],\"parts\":[],\"rowKey\":null,\"hasPassword\":false}",[0,"","",null,false,[]],[0,"2500","2500",null,false,[]]],[["categories"],"{\"kind\":\"list\",\"isOptional\":false,\"names\":[],\"parts\":[{\"kind\":\"record\",\"isOptional\":false,\"names\":[\"id\",\"name\",\"note\"],\"parts\":[{\"kind\":\"number\",\"isOptional\":false,\"names\":[],\"parts\":[],\"rowKey\":null,\"hasPassword\":false},{\"kind\":\"text\",\"isOptional\":false,\"names\":[],\"parts\":[],\"rowKey\":null,\"hasPassword\":false},{\"kind\":\"text\",\"isOptional\":false,\"names\":[],\"parts\":[],\"rowKey\":null,\"hasPassword\":false}],\"rowKey\":{\"typeName\":\"./share/proposal.Category\",\"positions\":[0]},\"hasPassword\":false}],\"rowKey\":null,\"hasPassword\":false}",[0,"","",null,false,["[\"./share/proposal.Category\",\"11\"]",[0,"","",null,false,[[0,"12","12",null,false,[]],[0,"Equipment","Equipment",null,false,[]],[0,"","",null,false,[]]]],"[\"./share/proposal.Category\",\"13\"]"]],[0,"","",null,false,["[\"./share/proposal.Category\",\"11\"]","[\"./share/proposal.Category\",\"13\"]",[0,"","",null,false,[[0,"598201037262475","598201037262475",null,false,[]],[0,"Coaching","Coaching",null,false,[]],[0,"","",null,false,[]]]]]]]],"fields":{"title":[{"label":"Title","text":"Spring"}],"pot":[{"label":"Pot in dollars","text":"2500"}],"categories.0.name":[],"categories.0.note":[],"categories.1.name":[],"categories.1.note":[],"categories.2.name":[{"label":"Name of category 3","text":"Coaching"}],"categories.2.note":[],"-":[{"label":"","text":"You removed a row."}]},"changedAt":1803891600262}