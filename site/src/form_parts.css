.weekday-picker { display: grid; grid-template-columns: repeat(7, minmax(0, 1fr)); gap: .375rem; border: 0; padding: 0 }
.weekday-picker label {
  position: relative; display: block; padding: .6rem 0; text-align: center; font-weight: 550;
  border: 1px solid var(--input); border-radius: var(--radius);
}
.weekday-picker label:has(:checked) { background: var(--primary); border-color: var(--primary); color: var(--primary-foreground) }
.weekday-picker label:has(:focus-visible) { outline: 2px solid var(--ring); outline-offset: 2px }
.weekday-picker input { position: absolute; inset: 0; width: 100%; height: 100%; margin: 0; opacity: 0; cursor: pointer }
.weekday-picker :global(.field-error) { order: 1; grid-column: 1 / -1 }
