.unread > div { display: flex; flex-wrap: wrap; align-items: center }
.unread p { flex: 1 1 18rem; max-width: none; margin: 0 }
