{"day":21,"meadow":{"pets":[{"id":0,"name":"Pip","origin":{"hatched":"1233"},"past":[{"form":"1233","meal":"berry"},{"form":"1234","meal":"roll"},{"form":"2341","meal":"cake"},{"form":"3087","meal":"cake"},{"form":"8352","meal":"cake"},{"form":"6174","meal":"cake"},{"form":"6174","meal":"cake"},{"form":"6174","meal":"cake"},{"form":"6174","meal":"cake"},{"form":"6174","meal":"cake"},{"form":"6174","meal":"cake"},{"form":"6174","meal":"cake"},{"form":"6174","meal":"cake"},{"form":"6174","meal":"cake"},{"form":"6174","meal":"cake"},{"form":"6174","meal":"cake"},{"form":"6174","meal":"cake"},{"form":"6174","meal":"cake"},{"form":"6174","meal":"cake"},{"form":"6174","meal":"cake"}],"form":"6174","dinner":"cake"},{"id":1,"name":"Momo","origin":{"hatched":"9457"},"past":[{"form":"9457","meal":"cake"},{"form":"5175","meal":"cake"},{"form":"5994","meal":"cake"},{"form":"5355","meal":"cake"},{"form":"1998","meal":"cake"},{"form":"8082","meal":"cake"},{"form":"8532","meal":"cake"},{"form":"6174","meal":"cake"},{"form":"6174","meal":"cake"},{"form":"6174","meal":"cake"},{"form":"6174","meal":"cake"},{"form":"6174","meal":"cake"},{"form":"6174","meal":"cake"},{"form":"6174","meal":"cake"},{"form":"6174","meal":"cake"},{"form":"6174","meal":"cake"},{"form":"6174","meal":"cake"},{"form":"6174","meal":"cake"},{"form":"6174","meal":"cake"},{"form":"6174","meal":"cake"}],"form":"6174","dinner":"cake"},{"id":2,"name":"Bean","origin":{"hatched":"0748"},"past":[{"form":"0748","meal":"cake"},{"form":"8262","meal":"cake"},{"form":"6354","meal":"cake"},{"form":"3087","meal":"cake"},{"form":"8352","meal":"cake"},{"form":"6174","meal":"cake"},{"form":"6174","meal":"cake"},{"form":"6174","meal":"cake"},{"form":"6174","meal":"cake"},{"form":"6174","meal":"cake"},{"form":"6174","meal":"cake"},{"form":"6174","meal":"cake"},{"form":"6174","meal":"cake"},{"form":"6174","meal":"cake"},{"form":"6174","meal":"cake"},{"form":"6174","meal":"cake"},{"form":"6174","meal":"cake"},{"form":"6174","meal":"cake"},{"form":"6174","meal":"cake"},{"form":"6174","meal":"cake"}],"form":"6174","dinner":"cake"},{"id":3,"name":"Ziggy","origin":{"hatched":"7205"},"past":[{"form":"7205","meal":"cake"},{"form":"7263","meal":"cake"},{"form":"5265","meal":"cake"},{"form":"3996","meal":"cake"},{"form":"6264","meal":"cake"},{"form":"4176","meal":"cake"},{"form":"6174","meal":"cake"},{"form":"6174","meal":"cake"},{"form":"6174","meal":"cake"},{"form":"6174","meal":"cake"},{"form":"6174","meal":"cake"},{"form":"6174","meal":"cake"},{"form":"6174","meal":"cake"},{"form":"6174","meal":"cake"},{"form":"6174","meal":"cake"},{"form":"6174","meal":"cake"},{"form":"6174","meal":"cherry"},{"form":"2348","meal":"cake"}],"form":"6084","dinner":"cake"},{"id":4,"name":"Tofu","origin":{"born":[{"name":"Pip","form":"6174"},{"name":"Ziggy","form":"2348"},"head_and_legs"]},"past":[{"form":"6378","meal":"cake"}],"form":"5085","dinner":"melon"}],"shelf":[["berry",3],["melon",2],["cherry",3],["roll",3]],"next_id":5},"journal":{"met":["1233","9457","0748","1234","5175","8262","2341","5994","6354","7205","3087","5355","7263","8352","1998","5265","6174","8082","3996","8532","6264","4176","2348","6378","6084","5085"],"birthdays":["9457","0748","5175","8262","2341","5994","6354","7205","3087","5355","7263","8352","1998","5265","6174","8082","3996","8532","6264","4176","2348","6378"]},"visitor":{"wish":{"form":"2628","route":{"start":{"pet":2},"meals":["melon"]}},"gift":"cookie","is_delighted":false},"helped":1,"has_egg":true}