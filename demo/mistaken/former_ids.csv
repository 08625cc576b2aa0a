volunteer,former_id,issued
V7,V7,2024-03-01
