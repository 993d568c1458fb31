.guest-card { width: 560px; max-width: calc(100vw - 24px); background: var(--slip); color: var(--ink) }
hgroup h2 { font-size: 24px; letter-spacing: 0; text-transform: none; overflow-wrap: anywhere }

form { gap: 8px; max-width: none; padding-top: 14px; border-top: 1px solid var(--rule) }
.move { display: grid; grid-template-columns: minmax(0, 1fr) auto; align-items: end }
.move button { align-self: end }
select { width: 100%; min-width: 0 }

footer {
  display: flex;
  justify-content: space-between;
  padding-top: 14px;
  border-top: 1px solid var(--rule);
}
