/* A row's link covers the whole row. */
.list li { position: relative; overflow-wrap: anywhere }
.list a { color: inherit; font-weight: 600; text-decoration: none }
.list a::after { content: ""; position: absolute; inset: 0 }
.list li:hover a { color: var(--primary-text); text-decoration: underline }

.feedback p {
  display: -webkit-box;
  margin: 0;
  overflow: hidden;
  overflow-wrap: anywhere;
  -webkit-box-orient: vertical;
  -webkit-line-clamp: 4;
}
