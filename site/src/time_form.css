.figure { white-space: nowrap }
