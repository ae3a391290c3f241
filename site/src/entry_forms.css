.alert { margin-top: .5rem }
