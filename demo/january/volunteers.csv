id,issued,name
V7,2024-03-01,Ann Okafor
V8,2024-04-12,Ben Okafor
