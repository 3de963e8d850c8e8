.stars { color: #9a8663; white-space: nowrap }
.earned { color: #cf8c0c }
.stars.large { display: block; font-size: 3.2rem; line-height: 1; text-align: center }
.large .earned { display: inline-block; animation: pop 0.4s calc(var(--at) * 0.2s) ease-out backwards }

.quill { display: inline-flex; color: var(--wax) }
