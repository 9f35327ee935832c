{"id":"1","title":"卵焼き","ingredients":[{"name":"玉子","amount":"３コ"},{"name":"★さとう","amount":"大さじ1と1/2"},{"name":"★しょう油","amount":"少々"}]}
{"id":"2","title":"しめじのソテー","ingredients":[{"name":"シメジ","amount":"1/2パック"},{"name":"塩","amount":"適量"}]}
{"id":"3","title":"豚肉としめじの炒め物","ingredients":[{"name":"ぶた肉","amount":"200g"},{"name":"ぶなしめじ","amount":"1パック"}]}
{"id":"4","title":"玉ねぎの味噌汁","ingredients":[{"name":"新玉","amount":"1/2個"},{"name":"みそ","amount":"小さじ4"}]}
