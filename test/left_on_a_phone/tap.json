{"race_id":"RACE","slot":{"point_id":"FORD","subject":{"arrival":"HARES"}},"title":"Hares at Ford","time":"2027-03-01T09:01:03.064892Z","is_by_own_clock":false,"is_discarded":false}
