family,parent,child,note
F1,V7,V8,"same house, different colors"
