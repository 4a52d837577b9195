.source { height: auto; justify-content: start; text-align: start; white-space: normal; overflow-wrap: anywhere }
p { margin: 0 }
