.hint { margin-top: 0.2rem; padding: 0.6rem 0.75rem; border-radius: 10px; background: #ffe8b8 }
p { margin: 0 0 0.4rem; font-size: 0.875rem; line-height: 1.35 }
button { margin-right: 0.3rem }
