.pasted { max-height: 12rem; overflow-y: auto }
textarea.pasted { min-height: 7rem }
ul.pasted { max-height: 9.5rem }
.new-streets { display: block }
ul.pasted li { overflow-wrap: anywhere }
