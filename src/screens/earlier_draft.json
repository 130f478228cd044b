{"id":"4c535d17-5863-44e4-9918-623d5df0ba09","place":"/books/BOOK/recipes/RECIPE/edit#recipe","path":"/books/BOOK/recipes/RECIPE/edit","key":"RECIPE[]","presets":[],"changes":[[["lines"],"{\"kind\":\"list\",\"isOptional\":false,\"names\":[],\"parts\":[{\"kind\":\"record\",\"isOptional\":false,\"names\":[\"id\",\"name\",\"amount\",\"unit\",\"is_adjusting\"],\"parts\":[{\"kind\":\"number\",\"isOptional\":false,\"names\":[],\"parts\":[],\"rowKey\":null,\"hasPassword\":false},{\"kind\":\"text\",\"isOptional\":false,\"names\":[],\"parts\":[],\"rowKey\":null,\"hasPassword\":false},{\"kind\":\"parsed\",\"isOptional\":true,\"names\":[],\"parts\":[],\"rowKey\":null,\"hasPassword\":false},{\"kind\":\"parsed\",\"isOptional\":false,\"names\":[],\"parts\":[],\"rowKey\":null,\"hasPassword\":false},{\"kind\":\"flag\",\"isOptional\":false,\"names\":[],\"parts\":[],\"rowKey\":null,\"hasPassword\":false}],\"rowKey\":{\"typeName\":\"./share/recipe.Line\",\"positions\":[0]},\"hasPassword\":false}],\"rowKey\":null,\"hasPassword\":false}",[0,"","",null,false,["[\"./share/recipe.Line\",\"1\"]","[\"./share/recipe.Line\",\"2\"]","[\"./share/recipe.Line\",\"3\"]","[\"./share/recipe.Line\",\"4\"]"]],[0,"","",null,false,["[\"./share/recipe.Line\",\"1\"]","[\"./share/recipe.Line\",\"2\"]","[\"./share/recipe.Line\",\"3\"]","[\"./share/recipe.Line\",\"4\"]",[0,"","",null,false,[[0,"475112939200252","475112939200252",null,false,[]],[0,"Cumin","Cumin",null,false,[]],[1,"1","1",null,false,[]],[0,"teaspoon","teaspoon",null,false,[]],[0,"false","false",null,false,[]]]]]]],[["begun_after"],"{\"kind\":\"number\",\"isOptional\":true,\"names\":[],\"parts\":[],\"rowKey\":null,\"hasPassword\":false}",[5,"","",null,false,[]],[1,"0","0",null,false,[]]]],"fields":{"lines.0.amount":[],"lines.0.unit":[],"lines.0.name":[],"lines.0.is_adjusting":[],"lines.1.amount":[],"lines.1.unit":[],"lines.1.name":[],"lines.1.is_adjusting":[],"lines.2.amount":[],"lines.2.unit":[],"lines.2.name":[],"lines.2.is_adjusting":[],"lines.3.amount":[],"lines.3.unit":[],"lines.3.name":[],"lines.3.is_adjusting":[],"lines.4.amount":[{"label":"Amount 5","text":"1"}],"lines.4.unit":[{"label":"Unit 5","text":"tsp"}],"lines.4.name":[{"label":"Name 5","text":"Cumin"}],"lines.4.is_adjusting":[],"/":[]},"changedAt":1803891600326}
