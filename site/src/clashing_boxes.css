.clashing-boxes { width: min(44rem, 100%); text-align: start }
