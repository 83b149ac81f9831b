.swap-dialog { width: 44rem }
