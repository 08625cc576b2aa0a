family,parent,child,note
F1,S41,V8,"same house, different colors"
