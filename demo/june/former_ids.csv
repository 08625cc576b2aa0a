volunteer,former_id,issued
S41,V7,2024-03-01
