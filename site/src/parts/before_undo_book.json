{"register":{"roster":{"agents":[[1,{"name":"Amina","phone":"","teams":{"changes":{"2026-01-01":1}}}],[2,{"name":"Brian","phone":"","teams":{"changes":{"2026-01-01":1}}}],[3,{"name":"Chebet","phone":"","teams":{"changes":{"2026-01-01":2}}}],[4,{"name":"David","phone":"","teams":{"changes":{}}}]],"teams":[[1,{"name":"Lake","leaders":{"changes":{"2026-01-01":1}}}],[2,{"name":"Rift","leaders":{"changes":{"2026-01-01":3}}}]]},"kits":[{"name":"Lantern","at_installation":1001,"at_stay":1500,"stay_days":90,"return_days":180,"leader_percent":10}],"tiers":{"changes":{"2026-01-01":[{"kits":3,"bonus":900}]}},"sales":[[1,{"account":"","customer":"Wanjiru","phone":"","place":"Bondo","kit":{"name":"Lantern","at_installation":1001,"at_stay":1500,"stay_days":90,"return_days":180,"leader_percent":10},"shares":[{"agent":2,"percent":100}],"sold_on":"2026-11-10","installed_on":"2026-11-10","visits":[]}],[2,{"account":"","customer":"Otieno","phone":"","place":"Bondo","kit":{"name":"Lantern","at_installation":1001,"at_stay":1500,"stay_days":90,"return_days":180,"leader_percent":10},"shares":[{"agent":2,"percent":60},{"agent":3,"percent":40}],"sold_on":"2026-12-10","installed_on":"2026-12-12","visits":[]}],[3,{"account":"","customer":"Njeri","phone":"","place":"Bondo","kit":{"name":"Lantern","at_installation":1001,"at_stay":1500,"stay_days":90,"return_days":180,"leader_percent":10},"shares":[{"agent":2,"percent":100}],"sold_on":"2027-01-05","installed_on":"2027-01-05","visits":[]}],[4,{"account":"","customer":"Kamau","phone":"","place":"Bondo","kit":{"name":"Lantern","at_installation":1001,"at_stay":1500,"stay_days":90,"return_days":180,"leader_percent":10},"shares":[{"agent":2,"percent":100}],"sold_on":"2027-01-06","installed_on":"2027-01-06","returned":{"on":"2027-02-20","reason":"Moved away","number":1},"visits":[]}],[5,{"account":"","customer":"Mutua","phone":"","place":"Bondo","kit":{"name":"Lantern","at_installation":1001,"at_stay":1500,"stay_days":90,"return_days":180,"leader_percent":10},"shares":[{"agent":2,"percent":100}],"sold_on":"2027-01-07","installed_on":"2027-01-07","visits":[]}],[6,{"account":"A-6","customer":"Akinyi","phone":"","place":"Bondo","kit":{"name":"Lantern","at_installation":1001,"at_stay":1500,"stay_days":90,"return_days":180,"leader_percent":10},"shares":[{"agent":4,"percent":100}],"sold_on":"2027-02-25","installed_on":"2027-02-27","visits":[]}],[7,{"account":"A-7","customer":"Ouma, Grace","phone":"","place":"","kit":{"name":"Lantern","at_installation":1001,"at_stay":1500,"stay_days":90,"return_days":180,"leader_percent":10},"shares":[{"agent":2,"percent":60},{"agent":3,"percent":40}],"sold_on":"2027-02-03","installed_on":"2027-02-05","visits":[]}]],"removed":[[8,"Zawadi"]],"removed_accounts":[[8,"007"]]},"paid":[{"payroll":{"month":"2026-11","statements":[{"payee":{"agent":1,"name":"Amina","phone":"","team":"Lake"},"brought_forward":0,"lines":[{"entry":{"item":{"sale":1,"kind":{"leading":["installation",2]},"is_reversal":false},"on":"2026-11-10","amount":100},"stated_before":0,"wording":{"title":"Wanjiru: Brian's installation","why":"You led Lake on 10 Nov 2026, when Brian made this sale. You get 10% of the KSh 1,001."}}],"calls":[]},{"payee":{"agent":2,"name":"Brian","phone":"","team":"Lake"},"brought_forward":0,"lines":[{"entry":{"item":{"sale":1,"kind":{"commission":"installation"},"is_reversal":false},"on":"2026-11-10","amount":1001},"stated_before":0,"wording":{"title":"Wanjiru: installation","why":"Lantern, sold on 10 Nov 2026 and installed on 10 Nov 2026. You get all of the KSh 1,001."}}],"calls":[]}]},"paid_on":"2026-12-03","reference":""},{"payroll":{"month":"2026-12","statements":[{"payee":{"agent":1,"name":"Amina","phone":"","team":"Lake"},"brought_forward":0,"lines":[{"entry":{"item":{"sale":2,"kind":{"leading":["installation",2]},"is_reversal":false},"on":"2026-12-12","amount":60},"stated_before":0,"wording":{"title":"Otieno: Brian's installation","why":"You led Lake on 10 Dec 2026, when Brian made this sale. You get 10% of Brian's 60% of the KSh 1,001."}}],"calls":[]},{"payee":{"agent":2,"name":"Brian","phone":"","team":"Lake"},"brought_forward":0,"lines":[{"entry":{"item":{"sale":2,"kind":{"commission":"installation"},"is_reversal":false},"on":"2026-12-12","amount":601},"stated_before":0,"wording":{"title":"Otieno: installation","why":"Lantern, sold on 10 Dec 2026 and installed on 12 Dec 2026. You get 60% of the KSh 1,001."}}],"calls":[]},{"payee":{"agent":3,"name":"Chebet","phone":"","team":"Rift"},"brought_forward":0,"lines":[{"entry":{"item":{"sale":2,"kind":{"commission":"installation"},"is_reversal":false},"on":"2026-12-12","amount":400},"stated_before":0,"wording":{"title":"Otieno: installation","why":"Lantern, sold on 10 Dec 2026 and installed on 12 Dec 2026. You get 40% of the KSh 1,001."}},{"entry":{"item":{"sale":2,"kind":{"leading":["installation",3]},"is_reversal":false},"on":"2026-12-12","amount":40},"stated_before":0,"wording":{"title":"Otieno: Chebet's installation","why":"You led Rift on 10 Dec 2026, when you made this sale. You get 10% of your 40% of the KSh 1,001."}}],"calls":[]}]},"paid_on":"2027-01-03","reference":""},{"payroll":{"month":"2027-01","statements":[{"payee":{"agent":1,"name":"Amina","phone":"","team":"Lake"},"brought_forward":0,"lines":[{"entry":{"item":{"sale":3,"kind":{"leading":["installation",2]},"is_reversal":false},"on":"2027-01-05","amount":100},"stated_before":0,"wording":{"title":"Njeri: Brian's installation","why":"You led Lake on 5 Jan 2027, when Brian made this sale. You get 10% of the KSh 1,001."}},{"entry":{"item":{"sale":4,"kind":{"leading":["installation",2]},"is_reversal":false},"on":"2027-01-06","amount":100},"stated_before":0,"wording":{"title":"Kamau: Brian's installation","why":"You led Lake on 6 Jan 2027, when Brian made this sale. You get 10% of the KSh 1,001."}},{"entry":{"item":{"sale":5,"kind":{"leading":["installation",2]},"is_reversal":false},"on":"2027-01-07","amount":100},"stated_before":0,"wording":{"title":"Mutua: Brian's installation","why":"You led Lake on 7 Jan 2027, when Brian made this sale. You get 10% of the KSh 1,001."}}],"calls":[{"sale":1,"customer":"Wanjiru","contact":"Bondo","is_past_stay":false,"due":"2027-02-08","to_earn":150,"to_lose":100,"is_at_risk":false,"reason":"No visit since the installation."}]},{"payee":{"agent":2,"name":"Brian","phone":"","team":"Lake"},"brought_forward":0,"lines":[{"entry":{"item":{"sale":3,"kind":{"commission":"installation"},"is_reversal":false},"on":"2027-01-05","amount":1001},"stated_before":0,"wording":{"title":"Njeri: installation","why":"Lantern, sold on 5 Jan 2027 and installed on 5 Jan 2027. You get all of the KSh 1,001."}},{"entry":{"item":{"sale":4,"kind":{"commission":"installation"},"is_reversal":false},"on":"2027-01-06","amount":1001},"stated_before":0,"wording":{"title":"Kamau: installation","why":"Lantern, sold on 6 Jan 2027 and installed on 6 Jan 2027. You get all of the KSh 1,001."}},{"entry":{"item":{"sale":5,"kind":{"commission":"installation"},"is_reversal":false},"on":"2027-01-07","amount":1001},"stated_before":0,"wording":{"title":"Mutua: installation","why":"Lantern, sold on 7 Jan 2027 and installed on 7 Jan 2027. You get all of the KSh 1,001."}},{"entry":{"item":{"kind":{"bonus":"2027-01"},"is_reversal":false},"on":"2027-01-31","amount":900},"stated_before":0,"wording":{"title":"January 2027 bonus","why":"Your sales installed in January 2027 count as 3 kits, which reaches the 3-kit tier."}}],"calls":[{"sale":1,"customer":"Wanjiru","contact":"Bondo","is_past_stay":false,"due":"2027-02-08","to_earn":1500,"to_lose":1001,"is_at_risk":false,"reason":"No visit since the installation."}]}]},"paid_on":"2027-02-03","reference":""}]}