.lessons {
  display: inline-flex;
  align-items: center;
  gap: 0.2rem;
  max-width: 100%;
  min-height: 1.5rem;
  padding: 0 0.6rem 0 0;
  color: var(--muted-foreground);
}

.lessons:hover { color: var(--foreground) }
.lessons span { overflow: hidden; text-overflow: ellipsis; white-space: nowrap }
.lessons, .own { vertical-align: middle }
.own { min-height: 1.5rem; font-weight: 600 }
