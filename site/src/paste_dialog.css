.pasted { max-height: 12rem; overflow-y: auto }
textarea.pasted { min-height: 7rem }
