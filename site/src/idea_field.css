.idea-field { display: grid; grid-template-columns: minmax(0, 1fr) auto; gap: 0.6rem; align-items: end }
textarea { min-height: 4.5rem; resize: none }
.picture { display: grid; gap: 0; place-content: center; width: 4.5rem; height: 4.5rem; padding: 0 }
.emoji { font-size: 2rem; line-height: 1.2 }
.props { display: grid; grid-template-columns: repeat(6, 1fr); gap: 2px }
.props button { height: 2.5rem; padding: 0; font-size: 1.5rem }
