hgroup { min-width: 0; overflow-wrap: anywhere }
.sheets { display: grid; grid-template-columns: repeat(auto-fill, minmax(min(19rem, 100%), 1fr)); gap: 1.5rem }

@media print {
  main:has(.sheets), .sheets { display: block; width: auto; max-width: none; margin: 0; padding: 0 }
  main:has(.sheets) > header { display: none }
}
