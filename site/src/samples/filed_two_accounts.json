{"claimant":{"name":"Marit Osgood","tax_number":"FJ 4471 0923","account":"FJ62 0400 1187 5530"},"residences":[{"id":1,"country":"brevia","since":"2019-02-11"},{"id":2,"country":"fjellund","since":"2026-01-05"}],"companies":[{"id":1,"name":"Halden Alpine Rail","country":"aldmark"},{"id":2,"name":"Corbel Marine","country":"corvane"},{"id":3,"name":"Solano Orchards","country":"esteria"},{"id":4,"name":"Thistle & Crane","country":"dunmoor"}],"events":[{"id":100,"company":1,"date":"2024-01-01","change":{"purchase":{"shares":400,"settles_on":"2024-01-03"}}},{"id":102,"company":1,"date":"2025-05-26","change":{"purchase":{"shares":200,"settles_on":"2025-05-28"}}},{"id":104,"company":1,"date":"2026-06-01","change":{"split":{"new_shares":2,"old_shares":1}}},{"id":106,"company":1,"date":"2026-10-12","change":{"sale":{"shares":300,"settles_on":"2026-10-14"}}},{"id":200,"company":2,"date":"2024-04-15","change":{"purchase":{"shares":900,"settles_on":"2024-04-16"}}},{"id":203,"company":2,"date":"2025-08-18","change":{"sale":{"shares":300,"settles_on":"2025-08-19"}}},{"id":300,"company":3,"date":"2024-11-11","change":{"purchase":{"shares":1500,"settles_on":"2024-11-14"}}},{"id":400,"company":4,"date":"2025-10-27","change":{"purchase":{"shares":250,"settles_on":"2025-10-29"}}},{"id":402,"company":4,"date":"2026-08-03","change":{"purchase":{"shares":100,"settles_on":"2026-08-05"}}}],"slips":[{"id":101,"company":1,"number":"DV-101","qualifying_day":"2024-06-24","paid_on":"2024-07-03","shares":400,"gross":1680.00,"withheld":588.00},{"id":103,"company":1,"number":"DV-103","qualifying_day":"2025-06-23","paid_on":"2025-07-02","shares":600,"gross":2700.00,"withheld":945.00},{"id":105,"company":1,"number":"DV-105","qualifying_day":"2026-06-22","paid_on":"2026-07-01","shares":1200,"gross":2880.00,"withheld":1008.00},{"id":201,"company":2,"number":"DV-201","qualifying_day":"2024-09-30","paid_on":"2024-10-09","shares":900,"gross":990.00,"withheld":297.00},{"id":202,"company":2,"number":"DV-202","qualifying_day":"2025-03-24","paid_on":"2025-04-02","shares":900,"gross":1080.00,"withheld":324.00},{"id":204,"company":2,"number":"DV-204","qualifying_day":"2025-09-29","paid_on":"2025-10-08","shares":900,"gross":1125.00,"withheld":337.50},{"id":205,"company":2,"number":"DV-205","qualifying_day":"2026-09-28","paid_on":"2026-10-07","shares":600,"gross":840.00,"withheld":252.00},{"id":206,"company":2,"number":"DV-206","qualifying_day":"2026-09-28","paid_on":"2026-10-07","shares":600,"gross":840.00,"withheld":252.00},{"id":301,"company":3,"number":"DV-301","qualifying_day":"2025-04-28","paid_on":"2025-05-07","shares":1500,"gross":3000.00,"withheld":810.00},{"id":302,"company":3,"number":"DV-302","qualifying_day":"2026-04-27","paid_on":"2026-05-06","shares":1500,"gross":3150.00,"withheld":850.50},{"id":401,"company":4,"number":"DV-401","qualifying_day":"2026-03-16","paid_on":"2026-03-25","shares":250,"gross":450.00,"withheld":112.50},{"id":403,"company":4,"number":"DV-403","qualifying_day":"2026-12-21","paid_on":"2026-12-30","shares":350,"gross":700.00,"withheld":175.00},{"id":900,"company":1,"number":"N-1","qualifying_day":"2027-02-01","paid_on":"2027-02-10","shares":700,"gross":700.00,"withheld":245.00,"account":"İş 1"},{"id":901,"company":1,"number":"S-1","qualifying_day":"2027-02-01","paid_on":"2027-02-10","shares":500,"gross":500.00,"withheld":175.00,"account":"Iş 1"}],"register":{"filings":[{"number":1,"filed_on":"2027-03-01","claimant":{"name":"Marit Osgood","tax_number":"FJ 4471 0923","account":"FJ62 0400 1187 5530"},"sent":{"country":"aldmark","lines":[{"slip":{"id":101,"company":1,"number":"DV-101","qualifying_day":"2024-06-24","paid_on":"2024-07-03","shares":400,"gross":1680.00,"withheld":588.00},"residence":"brevia","rate":15,"lots":[{"held_since":"2024-01-03","shares":400}],"held":400,"taken":0,"eligible":400,"refund":336.00},{"slip":{"id":103,"company":1,"number":"DV-103","qualifying_day":"2025-06-23","paid_on":"2025-07-02","shares":600,"gross":2700.00,"withheld":945.00},"residence":"brevia","rate":15,"lots":[{"held_since":"2024-01-03","shares":400},{"held_since":"2025-05-28","shares":200}],"held":600,"taken":0,"eligible":400,"refund":360.00},{"slip":{"id":105,"company":1,"number":"DV-105","qualifying_day":"2026-06-22","paid_on":"2026-07-01","shares":1200,"gross":2880.00,"withheld":1008.00},"residence":"fjellund","rate":15,"lots":[{"held_since":"2024-01-03","shares":800},{"held_since":"2025-05-28","shares":400}],"held":1200,"taken":0,"eligible":1200,"refund":576.00},{"slip":{"id":900,"company":1,"number":"N-1","qualifying_day":"2027-02-01","paid_on":"2027-02-10","shares":700,"gross":700.00,"withheld":245.00,"account":"İş 1"},"residence":"fjellund","rate":15,"lots":[{"held_since":"2024-01-03","shares":500},{"held_since":"2025-05-28","shares":400}],"held":900,"taken":0,"eligible":700,"refund":140.00},{"slip":{"id":901,"company":1,"number":"S-1","qualifying_day":"2027-02-01","paid_on":"2027-02-10","shares":500,"gross":500.00,"withheld":175.00,"account":"Iş 1"},"residence":"fjellund","rate":15,"lots":[{"held_since":"2024-01-03","shares":500},{"held_since":"2025-05-28","shares":400}],"held":900,"taken":700,"eligible":200,"refund":40.00}]}}],"last_number":1},"is_example":true}
