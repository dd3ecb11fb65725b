.tools { display: grid; grid-template-columns: repeat(auto-fit, minmax(14rem, 1fr)); gap: 8px 12px; margin-top: 10px }
.tools > div { display: grid; gap: 2px; text-align: center }
