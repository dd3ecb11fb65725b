.tools { display: grid; grid-template-columns: repeat(auto-fit, minmax(14rem, 1fr)); gap: 8px 12px; margin-top: 10px }
.tools > div { display: grid; gap: 2px; text-align: center }

.round-up {
  display: flex;
  flex-wrap: wrap;
  align-items: center;
  gap: 2px 12px;
  margin-top: 10px;
  padding-top: 10px;
  border-top: 1px solid var(--edge);
}

@media (width < 540px) {
  .round-up { display: grid; text-align: center }
}
