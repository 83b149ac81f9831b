.notice {
  --tone: var(--muted-foreground);
  padding: 0.75rem 1rem;
  border-radius: var(--radius);
  background: color-mix(in srgb, var(--tone) 11%, var(--card));
}

.notice strong { font-size: 1.125rem }
.notice p { margin: 0.125rem 0 0 }
.tone-success { --tone: var(--ready) }
.tone-warning { --tone: #e09a12 }
.tone-danger { --tone: var(--destructive) }
.tone-danger strong { color: var(--destructive) }
