.pasted { white-space: pre-wrap }
.heading { font-weight: 700 }
