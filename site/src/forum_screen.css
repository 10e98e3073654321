input[type=search] { width: 100% }
li { flex-wrap: nowrap; padding-block: .85rem }
li > div { flex: 1; min-width: 0; overflow-wrap: anywhere }
.thread-title { display: block; min-height: 1.35em; font: 600 1.1rem/1.35 var(--font-heading); color: inherit; text-decoration: none }
.thread-title:hover { color: var(--primary-text) }
.reply-count { white-space: nowrap }
li small { white-space: normal }
