.entry { display: grid; line-height: 1.25 }
