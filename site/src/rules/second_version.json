{"language":{"name":"Ours","dictionary":{"stet_version":2,"stems":{"omi":[{"meaning":"grandmother","kind":"noun","note":""}],"ko":[{"meaning":"stone","kind":"noun","note":""}],"ko'":[{"meaning":"egg","kind":"noun","note":""}],"'ko":[{"meaning":"sand","kind":"noun","note":""}],"wa:":[{"meaning":"water","kind":"noun","note":""}],"wa":[{"meaning":"go","kind":"verb","note":""}],"yen":[{"meaning":"walk","kind":"verb","note":""}]},"groups":[{"name":"Number","goes_on":["noun","pronoun","describing"],"endings":[]},{"name":"Case","goes_on":["noun","pronoun","describing"],"endings":[]},{"name":"Time","goes_on":["verb"],"endings":[{"form":"ta","meaning":"PAST","note":""}]},{"name":"Last","goes_on":["noun","pronoun","describing","verb","other"],"endings":[]}]},"letters":"ŋ ä ḏ ḻ ṉ ṟ ṯ","is_invented":false},"stories":[{"title":"","teller":"","notes":"","lines":[{"stet_version":2,"id":1,"text":"‘Omi!’ ko' yenta","words":[{"typed":"‘Omi!’","spelling":"omi","confirmed":[{"form":"omi","meaning":"grandmother"}]},{"typed":"ko'","spelling":"ko'","confirmed":[{"form":"ko'","meaning":"egg"}]},{"typed":"yenta","spelling":"yenta","confirmed":[{"form":"yen","meaning":"walk"},{"form":"ta","meaning":"PAST"}]}],"translation":""},{"stet_version":2,"id":2,"text":"‘Omi wa: 'ko","words":[{"typed":"‘Omi","spelling":"omi","confirmed":[{"form":"omi","meaning":"grandmother"}]},{"typed":"wa:","spelling":"wa"},{"typed":"'ko","spelling":"ko"}],"translation":""},{"stet_version":2,"id":3,"text":"Yenta:‘Omi.’ Ko yenta.","words":[{"typed":"Yenta:‘","spelling":"yenta","confirmed":[{"form":"yen","meaning":"walk"},{"form":"ta","meaning":"PAST"}]},{"typed":"Omi.’","spelling":"omi","confirmed":[{"form":"omi","meaning":"grandmother"}]},{"typed":"Ko","spelling":"ko","confirmed":[{"form":"ko","meaning":"stone"}]},{"typed":"yenta.","spelling":"yenta","confirmed":[{"form":"yen","meaning":"walk"},{"form":"ta","meaning":"PAST"}]}],"translation":""}]}]}
