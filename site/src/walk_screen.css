.street-choice { max-width: 22rem }
form, fieldset { max-width: none }
