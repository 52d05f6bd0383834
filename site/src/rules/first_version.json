{"language":{"name":"Sovemi","dictionary":{"stems":{"bela":[{"meaning":"tree","kind":"noun","note":""}],"dovu":[{"meaning":"dog","kind":"noun","note":""}],"hano":[{"meaning":"cook","kind":"verb","note":"to cook on coals"},{"meaning":"fire","kind":"noun","note":""}],"isa":[{"meaning":"see","kind":"verb","note":""}],"kapi":[{"meaning":"catch","kind":"verb","note":""}],"ko":[{"meaning":"stone","kind":"noun","note":""}],"kova":[{"meaning":"camp","kind":"noun","note":"also home"}],"luve":[{"meaning":"fish","kind":"noun","note":""}],"mofu":[{"meaning":"full","kind":"describing","note":"after eating"}],"nome":[{"meaning":"sleep","kind":"verb","note":""}],"ŋeli":[{"meaning":"we","kind":"pronoun","note":""}],"omi":[{"meaning":"grandmother","kind":"noun","note":""}],"oshe":[{"meaning":"tomorrow","kind":"other","note":""}],"pela":[{"meaning":"child","kind":"noun","note":""}],"rusi":[{"meaning":"run","kind":"verb","note":""}],"sefa":[{"meaning":"river","kind":"noun","note":""}],"sela":[{"meaning":"say","kind":"verb","note":""}],"teku":[{"meaning":"net","kind":"noun","note":""}],"vesh":[{"meaning":"rain","kind":"noun","note":""}],"yen":[{"meaning":"walk","kind":"verb","note":""}]},"groups":[{"name":"Size","goes_on":["noun"],"endings":[{"form":"ki","meaning":"little","note":""},{"form":"bo","meaning":"big","note":""}]},{"name":"Number","goes_on":["noun","pronoun"],"endings":[{"form":"va","meaning":"two","note":""},{"form":"lem","meaning":"many","note":""}]},{"name":"Verb maker","goes_on":["noun","describing"],"makes":"verb","endings":[{"form":"zu","meaning":"become","note":""}]},{"name":"Case","goes_on":["noun","pronoun","describing"],"endings":[{"form":"ne","meaning":"DOER","note":"the one who does something to another"},{"form":"ta","meaning":"at","note":""},{"form":"su","meaning":"to","note":""},{"form":"fe","meaning":"from","note":""},{"form":"mi","meaning":"with","note":""}]},{"name":"Direction","goes_on":["verb"],"endings":[{"form":"pe","meaning":"this.way","note":"toward the speaker"},{"form":"do","meaning":"away","note":""}]},{"name":"Time","goes_on":["verb"],"endings":[{"form":"ta","meaning":"PAST","note":"it has happened"},{"form":"li","meaning":"NOW","note":"it is happening"},{"form":"so","meaning":"WILL","note":"it is going to happen"},{"form":"ya","meaning":"ORDER","note":"telling someone to do it"}]},{"name":"Last","goes_on":["noun","pronoun","describing","verb","other"],"endings":[{"form":"ŋo","meaning":"too","note":""},{"form":"ke","meaning":"only","note":""}]}]},"letters":"ŋ","is_invented":true},"stories":[{"title":"Waiting out the rain","teller":"Nobody (it was made up for this page)","notes":"","lines":[{"id":1,"text":"Ŋeline veshbo isata.","words":[{"typed":"Ŋeline","spelling":"ŋeline","confirmed":[{"form":"ŋeli","meaning":"we"},{"form":"ne","meaning":"DOER"}]},{"typed":"veshbo","spelling":"veshbo","confirmed":[{"form":"vesh","meaning":"rain"},{"form":"bo","meaning":"big"}]},{"typed":"isata.","spelling":"isata","confirmed":[{"form":"isa","meaning":"see"},{"form":"ta","meaning":"PAST"}]}],"translation":"We saw a big rain."},{"id":2,"text":"Pelalem belanua rusita.","words":[{"typed":"Pelalem","spelling":"pelalem"},{"typed":"belanua","spelling":"belanua"},{"typed":"rusita.","spelling":"rusita"}],"translation":"The children ran under a tree."},{"id":3,"text":"Dovuke sefata nomeli.","words":[{"typed":"Dovuke","spelling":"dovuke"},{"typed":"sefata","spelling":"sefata"},{"typed":"nomeli.","spelling":"nomeli"}],"translation":"Only the dog is asleep by the river."}]}]}
