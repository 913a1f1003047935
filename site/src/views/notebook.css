.notebook {
  --line: 1.85rem;
  grid-area: notebook;
  min-height: calc(var(--line) * 4);
  margin: 0;
  padding: 0 0.8rem 0 1.7rem;
  border-radius: 3px;
  background:
    linear-gradient(90deg, transparent 1.05rem, #f3b3b3 0 calc(1.05rem + 1px), transparent 0),
    linear-gradient(transparent calc(100% - 1px), #c9def0 0) 0 0 / 100% var(--line),
    var(--white);
  box-shadow: var(--lifted);
  list-style: none;
}

li {
  display: flex;
  align-items: center;
  gap: 0.5rem;
  height: var(--line);
  margin: 0;
  font-size: 1.15rem;
  white-space: nowrap;
  --lettering-weight: 7.5;
}

i, b { font-size: 0.8rem; }
i { color: var(--pencil); }
b { margin-left: auto; }

.penciled { color: var(--pencil); --lettering-weight: 4; }
.breath b { color: #1f7a3a; }
.heard { color: #c42d23; }
.nonsense { color: var(--purple); }
