.pasted { white-space: pre-wrap }
