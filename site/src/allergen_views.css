.clash { align-self: center; height: auto; white-space: normal }
