.pasted > p { max-width: none; margin-block: 0; white-space: pre-wrap }
