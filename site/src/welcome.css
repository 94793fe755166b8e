.welcome { display: grid; grid-template-columns: 1fr 1fr; min-height: 100dvh }
.pitch { display: grid; align-content: center; gap: 1rem; padding: clamp(1.5rem, 6vw, 6rem) }
.pitch h1 { margin: 0; font-size: clamp(2rem, 4.2vw, 3.5rem); line-height: 1.1 }
.pitch p { margin: 0; max-width: 28rem; font-size: 1.15rem }
.trio { --tomato-size: clamp(3rem, 8vw, 7.5rem); display: flex; gap: 1rem; align-items: end; margin-bottom: 1rem }
.trio > :global(:nth-child(2)) { --tomato-size: clamp(4.5rem, 12vw, 11rem) }
.door { display: grid; grid-template-columns: minmax(0, 24rem); place-content: center; gap: 2rem; padding: 2rem 1rem }

.steps { display: grid; grid-template-columns: repeat(auto-fit, minmax(15rem, 1fr)); gap: 1rem 2rem; margin: 0; padding: 0; list-style: none }
.steps li { display: flex; gap: 0.75rem; align-items: start; margin: 0 }

@media (max-width: 48rem) {
  .welcome { grid-template-columns: 1fr; align-content: start }
}
