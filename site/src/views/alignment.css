.kept { --tint: #2b3447; --pen: #e8ecf4 }
.replaced { --tint: #57450f; --pen: #ffd866 }
.inserted { --tint: #164a38; --pen: #7fe3b0 }
.deleted { --tint: #5a2228; --pen: #ffa8a0 }

.alignment { display: block; max-width: 100% }
rect { fill: var(--tint) }
text { fill: var(--pen); font: 700 19px var(--letters); text-anchor: middle }
.symbol { font-size: 15px; font-weight: 400 }

.legend { display: flex; flex-wrap: wrap; gap: 0.3rem 1rem; margin: 0; padding: 0; list-style: none }
.legend li { display: flex; align-items: center; gap: 0.35rem; margin: 0 }

.legend span {
  width: 1.4rem;
  border-radius: 5px;
  background: var(--tint);
  color: var(--pen);
  font-family: var(--letters);
  text-align: center;
}
