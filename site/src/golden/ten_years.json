{"seed":1400,"moves":[
{"sail":[
  {"captain":"baraka","stake":857,"letter":[{"port":"kilwa","condition":"always","order":{"buy":["gold",66]}},{"port":"kilwa","condition":"always","order":{"sail":"cambay"}},{"port":"cambay","condition":"always","order":{"sell":["gold",66]}},{"port":"cambay","condition":"always","order":{"buy":["cloth",26]}}]},
  {"captain":"zuhura","stake":1142,"letter":[{"port":"kilwa","condition":"always","order":{"buy":["gold",66]}},{"port":"kilwa","condition":"always","order":{"sail":"calicut"}},{"port":"calicut","condition":"always","order":{"sell":["gold",72]}},{"port":"calicut","condition":"always","order":{"buy":["porcelain",76]}}]}
]},
{"hire":"kanji"},
{"sail":[
  {"captain":"baraka","stake":684,"letter":[{"port":"kilwa","condition":"always","order":{"buy":["gold",66]}},{"condition":"always","order":{"sell":["gold",70]}},{"port":"malacca","condition":"always","order":{"buy":["porcelain",64]}},{"port":"kilwa","condition":"always","order":{"sail":"calicut"}},{"port":"calicut","condition":"always","order":{"sail":"malacca"}}]},
  {"captain":"zuhura","stake":912,"letter":[{"port":"kilwa","condition":"always","order":{"buy":["gold",66]}},{"condition":"always","order":{"sell":["gold",78]}},{"port":"cambay","condition":"always","order":{"buy":["cloth",26]}},{"port":"kilwa","condition":"always","order":{"sail":"aden"}},{"port":"aden","condition":"always","order":{"sail":"hormuz"}},{"port":"hormuz","condition":"always","order":{"sail":"cambay"}}]},
  {"captain":"kanji","stake":912,"letter":[{"port":"kilwa","condition":"always","order":{"buy":["gold",70]}},{"port":"kilwa","condition":{"heard_pirates":"calicut"},"order":{"sail":"aden"}},{"port":"kilwa","condition":"always","order":{"sail":"calicut"}},{"condition":"always","order":{"sell":["gold",75]}},{"condition":{"cargo":["porcelain","below",25]},"order":{"buy":["porcelain",80]}},{"condition":{"purse":["above",200]},"order":{"buy":["cloth",30]}}]}
]},
{"sail":[
  {"captain":"baraka","stake":1411,"letter":[{"port":"kilwa","condition":"always","order":{"buy":["gold",70]}},{"port":"kilwa","condition":{"heard_pirates":"calicut"},"order":{"sail":"aden"}},{"port":"kilwa","condition":"always","order":{"sail":"calicut"}},{"condition":"always","order":{"sell":["gold",75]}},{"condition":{"cargo":["porcelain","below",25]},"order":{"buy":["porcelain",80]}},{"condition":{"purse":["above",200]},"order":{"buy":["cloth",30]}}]},
  {"captain":"zuhura","stake":1882,"letter":[{"port":"kilwa","condition":"always","order":{"buy":["gold",70]}},{"port":"kilwa","condition":"always","order":{"sail":"mogadishu"}},{"port":"mogadishu","condition":{"wind":"kusi"},"order":{"sail":"hormuz"}},{"port":"hormuz","condition":"always","order":{"sell":["gold",80]}},{"port":"hormuz","condition":"always","order":{"sail":"cambay"}},{"port":"cambay","condition":"always","order":{"buy":["cloth",24]}},{"port":"cambay","condition":"always","order":{"sail":"mogadishu"}},{"port":"mogadishu","condition":"always","order":{"sell":["cloth",33]}}]},
  {"captain":"kanji","stake":1882,"letter":[{"port":"kilwa","condition":"always","order":{"buy":["gold",70]}},{"port":"kilwa","condition":{"heard_price":["aden","gold","above",90]},"order":{"sail":"aden"}},{"port":"kilwa","condition":"always","order":{"sail":"cambay"}},{"condition":"always","order":{"sell":["gold",70]}},{"condition":"always","order":{"buy":["cloth",36]}},{"condition":{"price":["porcelain","above",85]},"order":{"wait":8}}]}
]},
{"sail":[
  {"captain":"baraka","stake":1800,"letter":[{"port":"kilwa","condition":"always","order":{"buy":["gold",70]}},{"port":"kilwa","condition":{"heard_price":["aden","gold","above",90]},"order":{"sail":"aden"}},{"port":"kilwa","condition":"always","order":{"sail":"cambay"}},{"condition":"always","order":{"sell":["gold",70]}},{"condition":"always","order":{"buy":["cloth",36]}},{"condition":{"price":["porcelain","above",85]},"order":{"wait":8}}]},
  {"captain":"zuhura","stake":2400,"letter":[{"port":"kilwa","condition":"always","order":{"buy":["gold",66]}},{"port":"kilwa","condition":"always","order":{"sail":"cambay"}},{"port":"cambay","condition":"always","order":{"sell":["gold",66]}},{"port":"cambay","condition":"always","order":{"buy":["cloth",26]}}]}
]},
{"sail":[
  {"captain":"zuhura","stake":2400,"letter":[{"port":"kilwa","condition":"always","order":{"buy":["gold",66]}},{"condition":"always","order":{"sell":["gold",70]}},{"port":"malacca","condition":"always","order":{"buy":["porcelain",64]}},{"port":"kilwa","condition":"always","order":{"sail":"calicut"}},{"port":"calicut","condition":"always","order":{"sail":"malacca"}}]},
  {"captain":"kanji","stake":2400,"letter":[{"port":"kilwa","condition":"always","order":{"buy":["gold",66]}},{"condition":"always","order":{"sell":["gold",78]}},{"port":"cambay","condition":"always","order":{"buy":["cloth",26]}},{"port":"kilwa","condition":"always","order":{"sail":"aden"}},{"port":"aden","condition":"always","order":{"sail":"hormuz"}},{"port":"hormuz","condition":"always","order":{"sail":"cambay"}}]}
]},
{"hire":"ramisht"},
{"sail":[
  {"captain":"baraka","stake":737,"letter":[{"port":"kilwa","condition":"always","order":{"buy":["gold",66]}},{"condition":"always","order":{"sell":["gold",78]}},{"port":"cambay","condition":"always","order":{"buy":["cloth",26]}},{"port":"kilwa","condition":"always","order":{"sail":"aden"}},{"port":"aden","condition":"always","order":{"sail":"hormuz"}},{"port":"hormuz","condition":"always","order":{"sail":"cambay"}}]},
  {"captain":"zuhura","stake":982,"letter":[{"port":"kilwa","condition":"always","order":{"buy":["gold",70]}},{"port":"kilwa","condition":{"heard_pirates":"calicut"},"order":{"sail":"aden"}},{"port":"kilwa","condition":"always","order":{"sail":"calicut"}},{"condition":"always","order":{"sell":["gold",75]}},{"condition":{"cargo":["porcelain","below",25]},"order":{"buy":["porcelain",80]}},{"condition":{"purse":["above",200]},"order":{"buy":["cloth",30]}}]},
  {"captain":"kanji","stake":982,"letter":[{"port":"kilwa","condition":"always","order":{"buy":["gold",70]}},{"port":"kilwa","condition":"always","order":{"sail":"mogadishu"}},{"port":"mogadishu","condition":{"wind":"kusi"},"order":{"sail":"hormuz"}},{"port":"hormuz","condition":"always","order":{"sell":["gold",80]}},{"port":"hormuz","condition":"always","order":{"sail":"cambay"}},{"port":"cambay","condition":"always","order":{"buy":["cloth",24]}},{"port":"cambay","condition":"always","order":{"sail":"mogadishu"}},{"port":"mogadishu","condition":"always","order":{"sell":["cloth",33]}}]},
  {"captain":"ramisht","stake":1474,"letter":[{"port":"kilwa","condition":"always","order":{"buy":["gold",70]}},{"port":"kilwa","condition":{"heard_price":["aden","gold","above",90]},"order":{"sail":"aden"}},{"port":"kilwa","condition":"always","order":{"sail":"cambay"}},{"condition":"always","order":{"sell":["gold",70]}},{"condition":"always","order":{"buy":["cloth",36]}},{"condition":{"price":["porcelain","above",85]},"order":{"wait":8}}]}
]},
{"sail":[
  {"captain":"baraka","stake":1272,"letter":[{"port":"kilwa","condition":"always","order":{"buy":["gold",70]}},{"port":"kilwa","condition":"always","order":{"sail":"mogadishu"}},{"port":"mogadishu","condition":{"wind":"kusi"},"order":{"sail":"hormuz"}},{"port":"hormuz","condition":"always","order":{"sell":["gold",80]}},{"port":"hormuz","condition":"always","order":{"sail":"cambay"}},{"port":"cambay","condition":"always","order":{"buy":["cloth",24]}},{"port":"cambay","condition":"always","order":{"sail":"mogadishu"}},{"port":"mogadishu","condition":"always","order":{"sell":["cloth",33]}}]},
  {"captain":"zuhura","stake":1696,"letter":[{"port":"kilwa","condition":"always","order":{"buy":["gold",70]}},{"port":"kilwa","condition":{"heard_price":["aden","gold","above",90]},"order":{"sail":"aden"}},{"port":"kilwa","condition":"always","order":{"sail":"cambay"}},{"condition":"always","order":{"sell":["gold",70]}},{"condition":"always","order":{"buy":["cloth",36]}},{"condition":{"price":["porcelain","above",85]},"order":{"wait":8}}]},
  {"captain":"kanji","stake":1696,"letter":[{"port":"kilwa","condition":"always","order":{"buy":["gold",66]}},{"port":"kilwa","condition":"always","order":{"sail":"cambay"}},{"port":"cambay","condition":"always","order":{"sell":["gold",66]}},{"port":"cambay","condition":"always","order":{"buy":["cloth",26]}}]},
  {"captain":"ramisht","stake":2545,"letter":[{"port":"kilwa","condition":"always","order":{"buy":["gold",66]}},{"port":"kilwa","condition":"always","order":{"sail":"calicut"}},{"port":"calicut","condition":"always","order":{"sell":["gold",72]}},{"port":"calicut","condition":"always","order":{"buy":["porcelain",76]}}]}
]},
{"hire":"mithqal"},
{"sail":[
  {"captain":"baraka","stake":576,"letter":[{"port":"kilwa","condition":"always","order":{"buy":["gold",66]}},{"port":"kilwa","condition":"always","order":{"sail":"cambay"}},{"port":"cambay","condition":"always","order":{"sell":["gold",66]}},{"port":"cambay","condition":"always","order":{"buy":["cloth",26]}}]},
  {"captain":"zuhura","stake":769,"letter":[{"port":"kilwa","condition":"always","order":{"buy":["gold",66]}},{"port":"kilwa","condition":"always","order":{"sail":"calicut"}},{"port":"calicut","condition":"always","order":{"sell":["gold",72]}},{"port":"calicut","condition":"always","order":{"buy":["porcelain",76]}}]},
  {"captain":"kanji","stake":769,"letter":[{"port":"kilwa","condition":"always","order":{"buy":["gold",66]}},{"condition":"always","order":{"sell":["gold",70]}},{"port":"malacca","condition":"always","order":{"buy":["porcelain",64]}},{"port":"kilwa","condition":"always","order":{"sail":"calicut"}},{"port":"calicut","condition":"always","order":{"sail":"malacca"}}]},
  {"captain":"ramisht","stake":1153,"letter":[{"port":"kilwa","condition":"always","order":{"buy":["gold",66]}},{"condition":"always","order":{"sell":["gold",78]}},{"port":"cambay","condition":"always","order":{"buy":["cloth",26]}},{"port":"kilwa","condition":"always","order":{"sail":"aden"}},{"port":"aden","condition":"always","order":{"sail":"hormuz"}},{"port":"hormuz","condition":"always","order":{"sail":"cambay"}}]},
  {"captain":"mithqal","stake":1345,"letter":[{"port":"kilwa","condition":"always","order":{"buy":["gold",70]}},{"port":"kilwa","condition":{"heard_pirates":"calicut"},"order":{"sail":"aden"}},{"port":"kilwa","condition":"always","order":{"sail":"calicut"}},{"condition":"always","order":{"sell":["gold",75]}},{"condition":{"cargo":["porcelain","below",25]},"order":{"buy":["porcelain",80]}},{"condition":{"purse":["above",200]},"order":{"buy":["cloth",30]}}]}
]},
{"sail":[
  {"captain":"baraka","stake":1202,"letter":[{"port":"kilwa","condition":"always","order":{"buy":["gold",66]}},{"condition":"always","order":{"sell":["gold",70]}},{"port":"malacca","condition":"always","order":{"buy":["porcelain",64]}},{"port":"kilwa","condition":"always","order":{"sail":"calicut"}},{"port":"calicut","condition":"always","order":{"sail":"malacca"}}]},
  {"captain":"zuhura","stake":1602,"letter":[{"port":"kilwa","condition":"always","order":{"buy":["gold",66]}},{"condition":"always","order":{"sell":["gold",78]}},{"port":"cambay","condition":"always","order":{"buy":["cloth",26]}},{"port":"kilwa","condition":"always","order":{"sail":"aden"}},{"port":"aden","condition":"always","order":{"sail":"hormuz"}},{"port":"hormuz","condition":"always","order":{"sail":"cambay"}}]},
  {"captain":"kanji","stake":1602,"letter":[{"port":"kilwa","condition":"always","order":{"buy":["gold",70]}},{"port":"kilwa","condition":{"heard_pirates":"calicut"},"order":{"sail":"aden"}},{"port":"kilwa","condition":"always","order":{"sail":"calicut"}},{"condition":"always","order":{"sell":["gold",75]}},{"condition":{"cargo":["porcelain","below",25]},"order":{"buy":["porcelain",80]}},{"condition":{"purse":["above",200]},"order":{"buy":["cloth",30]}}]},
  {"captain":"ramisht","stake":2404,"letter":[{"port":"kilwa","condition":"always","order":{"buy":["gold",70]}},{"port":"kilwa","condition":"always","order":{"sail":"mogadishu"}},{"port":"mogadishu","condition":{"wind":"kusi"},"order":{"sail":"hormuz"}},{"port":"hormuz","condition":"always","order":{"sell":["gold",80]}},{"port":"hormuz","condition":"always","order":{"sail":"cambay"}},{"port":"cambay","condition":"always","order":{"buy":["cloth",24]}},{"port":"cambay","condition":"always","order":{"sail":"mogadishu"}},{"port":"mogadishu","condition":"always","order":{"sell":["cloth",33]}}]},
  {"captain":"mithqal","stake":2804,"letter":[{"port":"kilwa","condition":"always","order":{"buy":["gold",70]}},{"port":"kilwa","condition":{"heard_price":["aden","gold","above",90]},"order":{"sail":"aden"}},{"port":"kilwa","condition":"always","order":{"sail":"cambay"}},{"condition":"always","order":{"sell":["gold",70]}},{"condition":"always","order":{"buy":["cloth",36]}},{"condition":{"price":["porcelain","above",85]},"order":{"wait":8}}]}
]},
{"hire":"nadim"},
{"sail":[
  {"captain":"baraka","stake":979,"letter":[{"port":"kilwa","condition":"always","order":{"buy":["gold",70]}},{"port":"kilwa","condition":{"heard_pirates":"calicut"},"order":{"sail":"aden"}},{"port":"kilwa","condition":"always","order":{"sail":"calicut"}},{"condition":"always","order":{"sell":["gold",75]}},{"condition":{"cargo":["porcelain","below",25]},"order":{"buy":["porcelain",80]}},{"condition":{"purse":["above",200]},"order":{"buy":["cloth",30]}}]},
  {"captain":"zuhura","stake":1305,"letter":[{"port":"kilwa","condition":"always","order":{"buy":["gold",70]}},{"port":"kilwa","condition":"always","order":{"sail":"mogadishu"}},{"port":"mogadishu","condition":{"wind":"kusi"},"order":{"sail":"hormuz"}},{"port":"hormuz","condition":"always","order":{"sell":["gold",80]}},{"port":"hormuz","condition":"always","order":{"sail":"cambay"}},{"port":"cambay","condition":"always","order":{"buy":["cloth",24]}},{"port":"cambay","condition":"always","order":{"sail":"mogadishu"}},{"port":"mogadishu","condition":"always","order":{"sell":["cloth",33]}}]},
  {"captain":"kanji","stake":1305,"letter":[{"port":"kilwa","condition":"always","order":{"buy":["gold",66]}},{"port":"kilwa","condition":"always","order":{"sail":"cambay"}},{"port":"cambay","condition":"always","order":{"sell":["gold",66]}},{"port":"cambay","condition":"always","order":{"buy":["cloth",26]}},{"port":"cambay","condition":"always","order":{"wait":8}}]},
  {"captain":"ramisht","stake":1958,"letter":[{"port":"kilwa","condition":"always","order":{"buy":["gold",66]}},{"port":"kilwa","condition":"always","order":{"sail":"cambay"}},{"port":"cambay","condition":"always","order":{"sell":["gold",66]}},{"port":"cambay","condition":"always","order":{"buy":["cloth",26]}}]},
  {"captain":"mithqal","stake":2285,"letter":[{"port":"kilwa","condition":"always","order":{"buy":["gold",66]}},{"port":"kilwa","condition":"always","order":{"sail":"calicut"}},{"port":"calicut","condition":"always","order":{"sell":["gold",72]}},{"port":"calicut","condition":"always","order":{"buy":["porcelain",76]}}]},
  {"captain":"nadim","stake":3590,"letter":[{"port":"kilwa","condition":"always","order":{"buy":["gold",66]}},{"condition":"always","order":{"sell":["gold",70]}},{"port":"malacca","condition":"always","order":{"buy":["porcelain",64]}},{"port":"kilwa","condition":"always","order":{"sail":"calicut"}},{"port":"calicut","condition":"always","order":{"sail":"malacca"}}]}
]},
{"sail":[]}
]}
