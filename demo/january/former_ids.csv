volunteer,former_id,issued
