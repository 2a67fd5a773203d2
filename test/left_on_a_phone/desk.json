{"race_id":"RACE","race":{"name":"Dale Relay","starts":"2027-03-01T06:00:00.000Z","unit":"km"},"post":{"point":{"id":"FORD","leg":2,"is_finish":false,"details":{"name":"Ford","distance":22.50,"cutoff":"2027-03-01T09:30:00.000Z"}},"send_off":{"slot":{"point_id":"FORD","subject":"send_off"},"title":"Send-off at Ford","around":"2027-03-01T08:50:00.000Z","is_confirmed":false,"may_amend":true,"may_correct":false},"teams":[{"id":"OTTERS","bib":1,"name":"Otters","runner":"","arrival":{"slot":{"point_id":"FORD","subject":{"arrival":"OTTERS"}},"title":"Otters at Ford","mark":{"time":"2027-03-01T08:50:00.000Z"},"time":"2027-03-01T08:50:00.000Z","around":"2027-03-01T08:50:00.000Z","correction":"From the paper sheet","is_confirmed":false,"may_amend":false,"may_correct":false},"deficit":0,"starts":"2027-03-01T06:00:00.000Z"},{"id":"HARES","bib":2,"name":"Hares","runner":"","arrival":{"slot":{"point_id":"FORD","subject":{"arrival":"HARES"}},"title":"Hares at Ford","around":"2027-03-01T08:50:00.000Z","is_confirmed":false,"may_amend":true,"may_correct":false},"deficit":0,"starts":"2027-03-01T06:00:00.000Z"}],"may_record":true,"latest":"2027-03-01T08:50:00.000Z"}}
