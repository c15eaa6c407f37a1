.sections { display: grid; grid-template-columns: minmax(0, 1fr) 20rem; align-items: end; gap: .75rem 1.5rem }
.sections > button { min-height: 2.6rem; background: var(--lamp-wash); color: var(--lamp-text); font-weight: 600 }

@media (width < 62rem) {
  .sections { grid-template-columns: minmax(0, 1fr) }
  .sections > button { order: -1 }
}
