.consequences { padding: 0.6rem 0.8rem; border-radius: 0.5rem; background: color-mix(in srgb, var(--chair) 10%, transparent) }
