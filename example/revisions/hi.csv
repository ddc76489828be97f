path,revision
index.html,2
ration.html,1
