{"ministry":"Sample Ministry of Health","rates":{"home":"TOP","foreign":{"NZD":1.410000,"AUD":1.550000,"USD":2.380000,"FJD":1.050000,"JPY":0.015800},"updated":"2027-01-06"},"policy":{"bands":[{"from":0.00,"name":"Small purchase","quotes":1,"signers":["Head of Division"]},{"from":5000.00,"name":"Standard","quotes":2,"signers":["Finance Officer"]},{"from":20000.00,"name":"Major","quotes":3,"signers":["Chief Executive"]},{"from":75000.00,"name":"Tender","quotes":3,"signers":["Tender Board","Minister"]}],"margin":5,"split_days":30},"budgets":[[1,{"name":"Medical equipment","allocation":140000.00}],[2,{"name":"Outer island clinics","allocation":75000.00}],[3,{"name":"Office and IT","allocation":18000.00}],[4,{"name":"Boats and vehicles","allocation":40000.00}]],"requests":[[1,{"id":1,"details":{"title":"Solar vaccine fridges","category":"Cold chain","budget":1,"raised":"2026-10-04"},"chosen":{"supplier":"Kauri Medical","currency":"NZD","price":9800.00,"freight":1900.00},"other_quotes":[{"supplier":"Coral Sea Health","currency":"AUD","price":9600.00,"freight":2300.00}],"stage":"received","signatures":[{"signer":"Head of Division","day":"2026-10-12","up_to":17076.15},{"signer":"Finance Officer","day":"2026-10-12","up_to":17076.15}],"approved_cost":17076.15,"payment":{"day":"2026-10-12","amount":13655.40},"expects_freight_bill":true,"history":[{"day":"2026-10-12","event":{"signed":["Head of Division",17076.15]}},{"day":"2026-10-12","event":{"signed":["Finance Officer",17076.15]}},{"day":"2026-10-12","event":{"approved":17076.15}},{"day":"2026-10-12","event":{"placed":[16263.00,17076.15]}},{"day":"2026-10-12","event":{"paid":13655.40}},{"day":"2026-11-08","event":{"moved":"shipped"}},{"day":"2026-11-25","event":{"moved":"received"}}]}],[2,{"id":2,"details":{"title":"Examination couches","category":"Furniture","budget":2,"raised":"2026-10-04"},"chosen":{"supplier":"Southern Clinic Supply","currency":"NZD","price":3900.00,"freight":1500.00},"other_quotes":[{"supplier":"Viti Furnishings","currency":"FJD","price":6100.00,"freight":1600.00}],"stage":"received","signatures":[{"signer":"Head of Division","day":"2026-10-12","up_to":7881.30},{"signer":"Finance Officer","day":"2026-10-12","up_to":7881.30}],"approved_cost":7881.30,"payment":{"day":"2026-10-12","amount":5446.00},"expects_freight_bill":true,"history":[{"day":"2026-10-12","event":{"signed":["Head of Division",7881.30]}},{"day":"2026-10-12","event":{"signed":["Finance Officer",7881.30]}},{"day":"2026-10-12","event":{"approved":7881.30}},{"day":"2026-10-12","event":{"placed":[7506.00,7881.30]}},{"day":"2026-10-12","event":{"paid":5446.00}},{"day":"2026-11-08","event":{"moved":"shipped"}},{"day":"2026-11-25","event":{"moved":"received"}}]}],[3,{"id":3,"details":{"title":"Rainwater tanks, 5,000 L","category":"Water supply","budget":2,"raised":"2026-11-25"},"chosen":{"supplier":"Northland Plastics","currency":"NZD","price":7400.00,"freight":3200.00},"other_quotes":[{"supplier":"Viti Rotomould","currency":"FJD","price":11200.00,"freight":3900.00}],"stage":"shipped","signatures":[{"signer":"Head of Division","day":"2026-12-02","up_to":15470.70},{"signer":"Finance Officer","day":"2026-12-02","up_to":15470.70}],"approved_cost":15470.70,"expects_freight_bill":true,"history":[{"day":"2026-12-02","event":{"signed":["Head of Division",15470.70]}},{"day":"2026-12-02","event":{"signed":["Finance Officer",15470.70]}},{"day":"2026-12-02","event":{"approved":15470.70}},{"day":"2026-12-02","event":{"placed":[14734.00,15470.70]}},{"day":"2027-01-02","event":{"moved":"shipped"}}]}],[4,{"id":4,"details":{"title":"Clinic solar batteries","category":"Power","budget":2,"raised":"2026-11-25"},"chosen":{"supplier":"Hauraki Solar","currency":"NZD","price":8900.00,"freight":700.00},"other_quotes":[{"supplier":"Sunline Pacific","currency":"AUD","price":8600.00,"freight":1100.00}],"stage":"shipped","signatures":[{"signer":"Head of Division","day":"2026-12-02","up_to":14011.20},{"signer":"Finance Officer","day":"2026-12-02","up_to":14011.20}],"approved_cost":14011.20,"payment":{"day":"2026-12-02","amount":12402.15},"expects_freight_bill":true,"history":[{"day":"2026-12-02","event":{"signed":["Head of Division",14011.20]}},{"day":"2026-12-02","event":{"signed":["Finance Officer",14011.20]}},{"day":"2026-12-02","event":{"approved":14011.20}},{"day":"2026-12-02","event":{"placed":[13344.00,14011.20]}},{"day":"2026-12-02","event":{"paid":12402.15}},{"day":"2027-01-02","event":{"moved":"shipped"}}]}],[5,{"id":5,"details":{"title":"Ambulance boat outboard","category":"Marine","budget":4,"raised":"2026-12-02"},"chosen":{"supplier":"Setouchi Marine","currency":"JPY","price":1180000.00,"freight":215000.00},"other_quotes":[{"supplier":"Bay Outboards","currency":"NZD","price":14900.00,"freight":1700.00},{"supplier":"Reef Marine","currency":"FJD","price":21500.00,"freight":1400.00}],"stage":"ordered","signatures":[{"signer":"Head of Division","day":"2026-12-19","up_to":22850.10},{"signer":"Finance Officer","day":"2026-12-19","up_to":22850.10},{"signer":"Chief Executive","day":"2026-12-19","up_to":22850.10}],"approved_cost":22850.10,"expects_freight_bill":true,"history":[{"day":"2026-12-19","event":{"signed":["Head of Division",22850.10]}},{"day":"2026-12-19","event":{"signed":["Finance Officer",22850.10]}},{"day":"2026-12-19","event":{"signed":["Chief Executive",22850.10]}},{"day":"2026-12-19","event":{"approved":22850.10}},{"day":"2026-12-19","event":{"placed":[21762.00,22850.10]}}]}],[6,{"id":6,"details":{"title":"Maternity ward beds","category":"Furniture","budget":1,"raised":"2026-12-23"},"chosen":{"supplier":"Westcoast Hospital Co.","currency":"USD","price":13400.00,"freight":7900.00},"other_quotes":[{"supplier":"Kauri Medical","currency":"NZD","price":31500.00,"freight":6200.00},{"supplier":"Coral Sea Health","currency":"AUD","price":27900.00,"freight":7400.00}],"stage":"quoted","signatures":[{"signer":"Head of Division","day":"2026-12-28","up_to":50097.60},{"signer":"Finance Officer","day":"2026-12-28","up_to":50097.60},{"signer":"Chief Executive","day":"2026-12-28","up_to":50097.60}],"approved_cost":0.00,"expects_freight_bill":true,"history":[{"day":"2026-12-28","event":{"signed":["Head of Division",50097.60]}},{"day":"2026-12-28","event":{"signed":["Finance Officer",50097.60]}},{"day":"2026-12-28","event":{"signed":["Chief Executive",50097.60]}},{"day":"2026-12-28","event":{"approved":50097.60}},{"day":"2027-01-06","event":{"outgrew":[50694.00,50097.60]}}]}],[7,{"id":7,"details":{"title":"Theatre autoclave","category":"Sterilizing","budget":1,"raised":"2026-12-23"},"chosen":{"supplier":"Coral Sea Health","currency":"AUD","price":11800.00,"freight":1650.00},"other_quotes":[{"supplier":"Kauri Medical","currency":"NZD","price":14200.00,"freight":1300.00},{"supplier":"Westcoast Hospital Co.","currency":"USD","price":7450.00,"freight":2600.00}],"stage":"approved","signatures":[{"signer":"Head of Division","day":"2026-12-28","up_to":21748.65},{"signer":"Finance Officer","day":"2026-12-28","up_to":21748.65},{"signer":"Chief Executive","day":"2026-12-28","up_to":21748.65}],"approved_cost":21748.65,"expects_freight_bill":true,"history":[{"day":"2026-12-28","event":{"signed":["Head of Division",21748.65]}},{"day":"2026-12-28","event":{"signed":["Finance Officer",21748.65]}},{"day":"2026-12-28","event":{"signed":["Chief Executive",21748.65]}},{"day":"2026-12-28","event":{"approved":21748.65}}]}],[8,{"id":8,"details":{"title":"Toner for head office","category":"Printer supplies","budget":3,"raised":"2026-12-23"},"chosen":{"supplier":"Suva Office Mart","currency":"FJD","price":2450.00,"freight":380.00},"other_quotes":[],"stage":"approved","signatures":[{"signer":"Head of Division","day":"2026-12-28","up_to":3120.07}],"approved_cost":3120.07,"expects_freight_bill":true,"history":[{"day":"2026-12-28","event":{"signed":["Head of Division",3120.07]}},{"day":"2026-12-28","event":{"approved":3120.07}}]}],[9,{"id":9,"details":{"title":"Toner for the hospital","category":"Printer supplies","budget":3,"raised":"2027-01-04"},"chosen":{"supplier":"Suva Office Mart","currency":"FJD","price":2180.00,"freight":380.00},"other_quotes":[],"stage":"quoted","signatures":[],"approved_cost":0.00,"expects_freight_bill":true,"history":[]}],[10,{"id":10,"details":{"title":"Clinic roofing iron","category":"Building","budget":2,"raised":"2027-01-04"},"chosen":{"supplier":"Northland Steel","currency":"NZD","price":2900.00,"freight":2950.00},"other_quotes":[],"stage":"quoted","signatures":[{"signer":"Head of Division","day":"2027-01-04","up_to":8538.07}],"approved_cost":0.00,"expects_freight_bill":true,"history":[{"day":"2027-01-04","event":{"signed":["Head of Division",8538.07]}}]}],[11,{"id":11,"details":{"title":"Pump","category":"Pumps","budget":1,"raised":"2027-01-08"},"chosen":{"supplier":"Pump Co","currency":"TOP","price":4000.00,"freight":18000.00},"other_quotes":[],"stage":"approved","signatures":[{"signer":"Head of Division","day":"2027-01-08","up_to":4210.50}],"approved_cost":4210.50,"expects_freight_bill":true,"history":[{"day":"2027-01-08","event":{"signed":["Head of Division",4210.50]}},{"day":"2027-01-08","event":{"approved":4210.50}}]}],[12,{"id":12,"details":{"title":"Pump","category":"Pumps","budget":1,"raised":"2027-01-08"},"chosen":{"supplier":"Tasman Pumps","currency":"TOP","price":4000.00,"freight":18000.00},"other_quotes":[],"stage":"ordered","signatures":[{"signer":"Head of Division","day":"2027-01-08","up_to":4210.50}],"approved_cost":4210.50,"expects_freight_bill":true,"history":[{"day":"2027-01-08","event":{"signed":["Head of Division",4210.50]}},{"day":"2027-01-08","event":{"approved":4210.50}},{"day":"2027-01-08","event":{"placed":[4010.00,4210.50]}}]}]],"bills":[[1,{"name":"Southern Trader 41, Auckland","day":"2026-11-08","kind":"freight","currency":"NZD","amount":3280.00,"basis":"weight","lines":[{"request":1,"measure":410.000},{"request":2,"measure":295.000}],"payment":{"day":"2026-11-25","amount":4575.60}}],[2,{"name":"Wharf storage, 9 days","day":"2026-11-25","kind":"charges","currency":"TOP","amount":185.00,"basis":"equal","lines":[{"request":2,"measure":1.000}]}],[3,{"name":"Southern Trader 44, Auckland","day":"2027-01-02","kind":"freight","currency":"NZD","amount":8150.00,"basis":"volume","lines":[{"request":3,"measure":26.400},{"request":4,"measure":2.200}]}],[4,{"name":"Cartage","day":"2027-01-08","kind":"freight","currency":"TOP","amount":10.00,"basis":"equal","lines":[{"request":11,"measure":1.000}]}],[5,{"name":"Cartage","day":"2027-01-08","kind":"freight","currency":"TOP","amount":10.00,"basis":"equal","lines":[{"request":12,"measure":1.000}]}]],"card_order":[],"last_request":12}
