path,revision
index.html,1
