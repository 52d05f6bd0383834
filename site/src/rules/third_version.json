{"language":{"name":"Northern","dictionary":{"stet_version":2,"stems":{"omi":[{"meaning":"grandmother","kind":"noun","note":""}],"ko":[{"meaning":"stone","kind":"noun","note":""}],"hano":[{"meaning":"fire","kind":"noun","note":""},{"meaning":"cook","kind":"verb","note":""}],"yen":[{"meaning":"walk","kind":"verb","note":""}],"isa":[{"meaning":"see","kind":"verb","note":""}],"mofu":[{"meaning":"full","kind":"describing","note":""}]},"groups":[{"name":"Verb maker","goes_on":["noun","describing"],"makes":"verb","endings":[{"form":"zu","meaning":"become","note":""}]},{"name":"Case","goes_on":["noun"],"endings":[{"form":"ta","meaning":"at","note":""},{"form":"mir","meaning":"with","note":""}]},{"name":"Time","goes_on":["verb"],"endings":[{"form":"ta","meaning":"PAST","note":""},{"form":"li","meaning":"NOW","note":""}]}]},"letters":"","marks":{"apostrophe":true,"colon":false},"is_invented":false},"stories":[{"title":"","teller":"","notes":"","lines":[{"stet_version":2,"id":1,"text":"ŋayenta koko hanota","words":[{"typed":"ŋayenta","spelling":"ŋayenta","confirmed":[{"form":"ŋa","meaning":"I"},{"form":"yen","meaning":"walk"},{"form":"ta","meaning":"PAST"}]},{"typed":"koko","spelling":"koko"},{"typed":"hanota","spelling":"hanota"}],"translation":""}]}]}
