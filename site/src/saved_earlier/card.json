{"copies":[{"pick":{"need":{"part":"servo_20","quantity":1,"takes_alternative":true},"spare":{"serial":121,"part":"servo_30","box":9,"place":{"crate":"b2"},"coldest":-55,"days_unseen":49,"warm_minutes":156}},"is_found":true},{"pick":{"need":{"part":"encoder","quantity":1,"takes_alternative":true},"spare":{"serial":122,"part":"encoder","box":9,"place":{"crate":"b2"},"coldest":-55,"days_unseen":49,"warm_minutes":78}},"is_found":false},{"pick":{"need":{"part":"rubber_belt","quantity":1,"takes_alternative":true},"spare":{"serial":125,"part":"silicone_belt","box":11,"place":{"crate":"b3"},"coldest":-70,"days_unseen":71,"warm_minutes":40}},"is_found":true}]}