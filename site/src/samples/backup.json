{"claimant":{"name":"Ada Quill","tax_number":"77-1","account":"BV12 3456"},"residences":[{"id":3,"country":"brevia","since":"2020-01-01"}],"companies":[{"id":1,"name":"Alder","country":"aldmark"},{"id":2,"name":"Al der","country":"corvane"}],"events":[{"id":4,"company":1,"date":"2020-01-06","change":{"purchase":{"shares":70,"settles_on":"2020-01-08"}}},{"id":5,"company":1,"date":"2024-03-04","change":{"split":{"new_shares":2,"old_shares":1}}},{"id":6,"company":1,"date":"2025-02-03","change":{"sale":{"shares":60,"settles_on":"2025-02-05"}}}],"slips":[{"id":10,"company":1,"number":"A-1","qualifying_day":"2025-06-02","paid_on":"2025-06-10","shares":100,"gross":1000.00,"withheld":350.00},{"id":11,"company":1,"number":"A-2","qualifying_day":"2025-12-01","paid_on":"2027-04-01","shares":100,"gross":1000.00,"withheld":350.00}],"register":{"filings":[{"number":1,"filed_on":"2027-03-01","claimant":{"name":"Ada Quill","tax_number":"77-1","account":"BV12 3456"},"sent":{"country":"aldmark","lines":[{"slip":{"id":10,"company":1,"number":"A-1","qualifying_day":"2025-06-02","paid_on":"2025-06-10","shares":100,"gross":1000.00,"withheld":350.00},"residence":"brevia","rate":15,"lots":[{"held_since":"2020-01-08","shares":80}],"held":80,"eligible":80,"refund":160.00}]}}],"last_number":1},"is_example":false}
