p { margin: 0 }
.note { margin: 0; font: inherit; white-space: pre-wrap; user-select: all }
.copy { justify-self: start }
